"""Writes the files of an office, and runs the built program on them. The scripts beside this one
share it."""
import csv
import os
import subprocess
import sys
from collections import Counter
from pathlib import Path

EXAMPLE = Path(__file__).resolve().parent.parent / "example"
FILES = ["teams.csv", "roster.csv", "floor.txt"]
PLAN_HEADER = ["name", "team", "Mon", "Tue", "Wed", "Thu", "Fri"]


def example_lines():
    """Returns the example's teams, roster and floor, as `write_office` takes them."""
    teams, roster, floor = ((EXAMPLE / name).read_text("utf-8").splitlines() for name in FILES)
    return teams[1:], roster[1:], floor


def write_office(name, teams, roster, floor):
    """Takes the lines of the three files, without the headers, and returns their new folder."""
    folder = Path(name)
    folder.mkdir()
    contents = [["team,days,required,meets"] + teams, ["name,team,needs"] + roster, floor]
    for file, lines in zip(FILES, contents):
        (folder / file).write_text("\n".join(lines) + "\n", encoding="utf-8")
    return folder


def read_plan(path):
    """Returns the rows of a saved plan, each as a name, a team and five desks."""
    header, *rows = csv.reader(path.read_text("utf-8").splitlines())
    assert header == PLAN_HEADER
    return rows


def write_plan(path, rows):
    with path.open("w", encoding="utf-8", newline="") as file:
        csv.writer(file).writerows([PLAN_HEADER] + rows)


def run(folder, seed=1, options=()):
    command = [os.environ["PROGRAM"], "--seed", str(seed)] + [folder / name for name in FILES]
    return subprocess.run([*command, *options], capture_output=True, encoding="utf-8")


def number_given(default):
    """Returns the number on the script's command line, which asks for a longer run."""
    return int(sys.argv[1]) if len(sys.argv) > 1 else default


def check_seeds(check, seeds, name="office", kind_count=0):
    """Calls `check` with each seed, and says which one failed. With a `kind_count`, `check` returns
    the kinds of case that its office was, and that many kinds have to come up five times each."""
    seen = Counter()
    for seed in seeds:
        try:
            seen.update(check(seed) or ())
        except Exception as error:
            error.add_note(f"in {name}-{seed}")
            raise

    # Drawing that came up with only easy offices would pass, and show nothing.
    assert len(seen) == kind_count and all(count >= 5 for count in seen.values()), seen
