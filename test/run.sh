#!/bin/sh
# Tests the output and exit codes of the built program, $PROGRAM. It runs in an empty folder.
set -eu

# Runs a command, saves what it prints in the files out and err, and checks its exit code.
expect_exit() {
  expected_code=$1
  shift
  code=0
  "$@" > out 2> err || code=$?
  if [ "$code" != "$expected_code" ]; then
    echo "$*: expected exit code $expected_code, but got $code: $(cat err)"
    exit 1
  fi
}

expect_text() {
  grep -qF -- "$2" "$1" || { echo "expected '$2' in $1, but got: $(cat "$1")"; exit 1; }
}

printf 'team,days,required,meets\nDesign,2,Mon,\n' > teams.csv
printf 'name,team,needs\nAnn,Design,lamp\nBo,Design,\n' > roster.csv
printf 'A1 A2\nlamp: A2\n' > floor.txt
expect_exit 0 "$PROGRAM" teams.csv roster.csv floor.txt
expect_text out 'Ann   Design  A2'

# Standard output is open only for reading here, so the plan can't be written.
expect_exit 3 sh -c '"$PROGRAM" teams.csv roster.csv floor.txt 1< floor.txt'
expect_text err 'desks: the output is incomplete'

# A plan that wasn't printed isn't saved either.
expect_exit 3 sh -c '"$PROGRAM" teams.csv roster.csv floor.txt --save plan.csv 1< floor.txt'
test ! -e plan.csv
expect_exit 0 "$PROGRAM" teams.csv roster.csv floor.txt --save plan.csv
expect_text plan.csv 'Ann,Design,A2,'
expect_exit 3 "$PROGRAM" teams.csv roster.csv floor.txt --save missing/plan.csv
expect_text err "the plan couldn't be saved"

printf 'A1 A2\n' > bare.txt
expect_exit 1 "$PROGRAM" teams.csv roster.csv bare.txt
expect_text err 'Ann needs a desk with lamp'

expect_exit 2 "$PROGRAM" teams.csv roster.csv missing
expect_text err 'no such file or folder'

expect_exit 0 "$PROGRAM" --help
expect_text out usage
