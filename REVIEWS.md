# Reviews

## 2027-01-07, at 37aa8f8

Two bugs, both with `--keep`. In neither is the report untrue: the plan is just worse than promised.

**Tried, with nothing wrong:** odd names, quotes, byte-order marks and CR LF; extreme seeds; a saved
plan that's empty, cut short or piped in; saving through links, to a pipe, onto an input, after a
failed print, and six runs at once; 24 changes to the example under `--keep`, each with three short
reports and their saved files compared with the long run's; and 32 companies of about 200 people,
with tiny teams, huge teams, full floors or scarce equipment. The bugs came from drawing offices of
walled rooms whose teams change size, and from comparing offices of five teams and 12 desks with an
exact search.

### Bug 1: one hire splits a team, though each team could have a room of its own

    teams.csv                   floor.txt
    team,days,required,meets    A1 A2 A3 . B1 B2 B3 B4  B5  B6
    Design,,Mon,                A4 A5 A6 . B7 B8 B9 B10 B11 B12
    Sales,,Mon,

The roster has D1 to D7 in Design and then S1 to S6 in Sales, with no needs. plan.csv has D1 to D6 at
A1 to A6 on Monday, and S1 to S6 at B1 to B6, so D7 is the hire. Run
`desks teams.csv roster.csv floor.txt --keep plan.csv`.

- **Right:** `SPLIT TEAMS: 0`, with the teams trading rooms, as `--seed 2` has it. NOTES.md says "If
  nobody who is in needs equipment, and each team could have a room of its own, none is split", and
  splits come before moves. README.md does allow a kept split above 12 desks, "mostly after a large
  change", but this is one hire among two teams, and the rule in NOTES.md has no exception.
- **Got:** `Monday: Design sits in 2 patches: A1 A2 A3 A4 A5 A6 | B7`, on 4 of seeds 1 to 20, including
  the default. Once that's saved, no seed mends it, since the day is then seated as saved. About one
  in ten of 1,000 drawn offices of two to four rooms, where a team outgrows its room, did the same.

### Bug 2: an office of five teams and 12 desks isn't searched in full

    teams.csv                   floor.txt                   plan.csv
    team,days,required,meets    d0  .  d2  .   .   .        name,team,Mon,Tue,Wed,Thu,Fri
    T0,3,,                      d6  d7 .   d9  .   .        P4-0,T4,d12,d7,d21,d2,d17
    T1,3,,                      d12 .  d14 .   d16 d17
    T2,2,,                      d18 .  .   d21 .   d23
    T3,2,,
    T4,3,,

The roster has 3, 4, 2, 5 and 3 people in T0 to T4, in that order, named P0-0, P0-1 and so on, with
no needs. Run it with `--keep plan.csv`.

- **Right:** 2 lost days, no missed overlap, 2 splits and no move, as `--seed 2` has it. README.md
  says "An office of up to five teams and 12 desks is small enough to search in full".
- **Got:** the same, but with a needless move: `P4-0: Mon d12 to d16, Tue d7 to home, Thu d2 to home`.
  It's rare. Only one other drawn office did it, also by one move.

### For the owner to decide

README.md or NOTES.md allows each of these, but each could hurt someone. All were tried.

1. **A comment between two floors hides a split.** With the lines `# Floor 1`, `A1 A2`, `# Floor 2`
   and `B1 B2`, a team of four sits on both floors, and the report says `SPLIT TEAMS: 0`.
2. **A row that begins with a `#` wall loses its desks, with no warning.** With `# A1 A2 A3 A4` above
   `B1 B2`, four people are told that no plan exists, since "the floor has 2".
3. **A label with a digit is sat at.** That's `Room2`, and also a row of column numbers, such as `1 2`.
4. **`--keep plan.csv --save plan.csv` drops any column that you added,** such as notes, with no
   warning. `--save` also replaces any file but the three inputs, even if it isn't a plan.
5. **One small change can move far more people than it needs to.** Save the example's plan, give Ada
   Tran `step-free access`, and keep it. That makes 56 moves, where `--seed 2` makes 37 and is as good
   on days, overlaps and splits. The report doesn't hint that another seed might move fewer.
6. **A lead isn't told of everyone who has gone from their team.** Someone who moved to another team
   has no line in the old team's short report, and nor does a leaver whose team was since renamed.
   Both gave `CHANGES: 0`.
7. **A stray quote in an ignored column can drop people.** If Ann's note is `"tall` and Bo's, on the
   next line, is `27"`, that's one valid CSV cell. So Bo gets no desk, and there's no warning.
8. **A name such as `=1+1` is saved as it is,** so a spreadsheet would take it for a formula.
9. **Hard offices are slow, or get no plan.** With four runs at once, 200 people with scarce equipment
   took up to 38 s, and 200 teams of one that all hope to meet took 81 s. Only the office that
   test/cut_short.py builds for it exited with 4.
