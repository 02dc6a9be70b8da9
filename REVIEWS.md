# Reviews

Bugs 1 to 3 and gaps 1 and 13 have since been mended. The other gaps stay as they are.

## 2027-01-07, at 37aa8f8

Two bugs, both with `--keep`. In neither is the report untrue: the plan is just worse than promised.

**Tried, with nothing wrong:** odd names, quotes, byte-order marks and CR LF; extreme seeds; a saved
plan that's empty, cut short or piped in; saving through links, to a pipe, onto an input, after a
failed print, and six runs at once; 24 changes to the example under `--keep`, each with three short
reports and their saved files compared with the long run's; and 32 companies of about 200 people,
with tiny teams, huge teams, full floors or scarce equipment. The bugs came from drawing offices of
walled rooms whose teams change size, and from comparing offices of five teams and 12 desks with an
exact search.

### Bug 1: one hire splits a team, though each team could have a room of its own

    teams.csv                   floor.txt
    team,days,required,meets    A1 A2 A3 . B1 B2 B3 B4  B5  B6
    Design,,Mon,                A4 A5 A6 . B7 B8 B9 B10 B11 B12
    Sales,,Mon,

The roster has D1 to D7 in Design and then S1 to S6 in Sales, with no needs. plan.csv has D1 to D6 at
A1 to A6 on Monday, and S1 to S6 at B1 to B6, so D7 is the hire. Run
`desks teams.csv roster.csv floor.txt --keep plan.csv`.

- **Right:** `SPLIT TEAMS: 0`, with the teams trading rooms, as `--seed 2` has it. NOTES.md says "If
  nobody who is in needs equipment, and each team could have a room of its own, none is split", and
  splits come before moves. README.md does allow a kept split above 12 desks, "mostly after a large
  change", but this is one hire among two teams, and the rule in NOTES.md has no exception.
- **Got:** `Monday: Design sits in 2 patches: A1 A2 A3 A4 A5 A6 | B7`, on 4 of seeds 1 to 20, including
  the default. Once that's saved, no seed mends it, since the day is then seated as saved. About one
  in ten of 1,000 drawn offices of two to four rooms, where a team outgrows its room, did the same.

### Bug 2: an office of five teams and 12 desks isn't searched in full

    teams.csv                   floor.txt                   plan.csv
    team,days,required,meets    d0  .  d2  .   .   .        name,team,Mon,Tue,Wed,Thu,Fri
    T0,3,,                      d6  d7 .   d9  .   .        P4-0,T4,d12,d7,d21,d2,d17
    T1,3,,                      d12 .  d14 .   d16 d17
    T2,2,,                      d18 .  .   d21 .   d23
    T3,2,,
    T4,3,,

The roster has 3, 4, 2, 5 and 3 people in T0 to T4, in that order, named P0-0, P0-1 and so on, with
no needs. Run it with `--keep plan.csv`.

- **Right:** 2 lost days, no missed overlap, 2 splits and no move, as `--seed 2` has it. README.md
  says "An office of up to five teams and 12 desks is small enough to search in full".
- **Got:** the same, but with a needless move: `P4-0: Mon d12 to d16, Tue d7 to home, Thu d2 to home`.
  It's rare. Only one other drawn office did it, also by one move.

### For the owner to decide

README.md or NOTES.md allows each of these, but each could hurt someone. All were tried.

1. **A comment between two floors hides a split.** With the lines `# Floor 1`, `A1 A2`, `# Floor 2`
   and `B1 B2`, a team of four sits on both floors, and the report says `SPLIT TEAMS: 0`.
2. **A row that begins with a `#` wall loses its desks, with no warning.** With `# A1 A2 A3 A4` above
   `B1 B2`, four people are told that no plan exists, since "the floor has 2".
3. **A label with a digit is sat at.** That's `Room2`, and also a row of column numbers, such as `1 2`.
4. **`--keep plan.csv --save plan.csv` drops any column that you added,** such as notes, with no
   warning. `--save` also replaces any file but the three inputs, even if it isn't a plan.
5. **One small change can move far more people than it needs to.** Save the example's plan, give Ada
   Tran `step-free access`, and keep it. That makes 56 moves, where `--seed 2` makes 37 and is as good
   on days, overlaps and splits. The report doesn't hint that another seed might move fewer.
6. **A lead isn't told of everyone who has gone from their team.** Someone who moved to another team
   has no line in the old team's short report, and nor does a leaver whose team was since renamed.
   Both gave `CHANGES: 0`.
7. **A stray quote in an ignored column can drop people.** If Ann's note is `"tall` and Bo's, on the
   next line, is `27"`, that's one valid CSV cell. So Bo gets no desk, and there's no warning.
8. **A name such as `=1+1` is saved as it is,** so a spreadsheet would take it for a formula.
9. **Hard offices are slow, or get no plan.** With four runs at once, 200 people with scarce equipment
   took up to 38 s, and 200 teams of one that all hope to meet took 81 s. Only the office that
   test/cut_short.py builds for it exited with 4.

## 2027-01-07, at 9b8fe21

One new bug, in a run without `--keep`. The report is true, but the plan is worse than promised. The
two bugs above weren't tried again, and the code hasn't changed since.

**Tried, with nothing wrong:** 120 companies of 200 people who need every desk on every day; floors
of up to 2,000 desks, and teams of up to 300; 264 single changes to the example, in runs of 22 that
each kept and saved the last plan, with lost days and overlaps compared with an exact search; runs
that were interrupted or killed; and a report, a day's map or a saved plan given as another file.
The bug came from comparing about 14,000 plans for offices of up to 12 desks with every week and
seating.

### Bug 3: a small office splits a team that could sit together at no cost

    teams.csv                   roster.csv            floor.txt
    team,days,required,meets    name,team,needs       A1 .  A3 A4 A5 .  A7
    Design,,Mon,                D1,Design,tablet      B1 B2 B3 B4 .  B6 B7
    Legal,,Mon,                 D2,Design,            lamp: B2
                                D3,Design,            tablet: B1 B7
                                D4,Design,tablet
                                D5,Design,
                                D6,Design,lamp
                                D7,Design,
                                L1,Legal,
                                L2,Legal,

Run `desks teams.csv roster.csv floor.txt`.

- **Right:** `SPLIT TEAMS: 1`. The tablets force Design's split, but Legal can sit at A4 and A5, with
  Design still in two patches, as `--seed 8` has it. SPEC.md asks that each team sits together.
  README.md chooses "the fewest splits", and excuses a needless one only in "a large office". This
  one has two teams and 11 desks.
- **Got:** `SPLIT TEAMS: 2`, with `Monday: Legal sits in 2 patches: A7 | B6`, on 19 of seeds 1 to 20,
  including the default. Once that's saved, `--keep` repeats it on all 20. It also happens with
  `--keep` on a plan that has just its header, where README.md says that an office of this size is
  searched in full.

It's rare: 5 of those 14,000 plans had one split too many, each in an office with equipment and with
some split that couldn't be avoided. But another seed may not help. This office gets 2 splits on all
of seeds 1 to 20:

    A1 A2 A3 A4 A5 A6 A7 A8 . B1 B2
    lamp: A3 A8 B2
    arm: A5 A6

Sales, Design and Legal, in that order, are in on Monday. Sales has four people and Legal two, with no
needs. Design's four need `arm`, `lamp`, nothing and `lamp`. With Sales at A1 to A4 and Legal at A6 and
A7, only Design is split.

### For the owner to decide

These follow on from the nine above. I wouldn't call any of them a bug, and all were tried.

10. **Teams that fit into rooms exactly can still be split, with no equipment at all.** Take two
    walled rooms of 2 by 8 and 2 by 9 desks, and teams of 16, 9 and 9 that are all in on Monday. The
    default seed splits a team of 9 across the wall, and seeds 2 to 20 don't. Of 1,200 drawn
    offices of two to four nearly full rooms, 24 had such a split. README.md allows it if 34 desks
    is "large". The report never hints that another seed might avoid one, as it does for an overlap.
11. **A tag can look like another team's.** With teams called Team 1 to Team 13, the maps show Team 10
    as `T12` and Team 11 as `T13`, while Team 12 is `T14`. Only the table at the top says so.
12. **With `--keep`, a short report doesn't say that saved days cost an overlap.** Two teams of one
    hope to meet, with 11 desks, and were saved on Monday and Tuesday. The lead reads only "it didn't
    fit in with the rest of the week". The line that blames the saved days is in the long report alone.
13. **A row that ends with a `:` loses its desks, with no warning,** since it's taken for a heading.
    With `A1 A2 :` above `B1 B2`, three people are told that no plan exists, since "the floor has 2".
14. **A spreadsheet can change desks' names in a saved plan.** README.md offers names such as `3.14`,
    and says that you may edit the file. If `3.10` comes back as `3.1`, or `02` as `2`, the desk
    counts as gone, and CHANGES has lines such as `Ada Fischer: Thu 2.1 to 2.10`. Naming the example's
    desks that way, and making that edit by hand, gave 26 changes. Nothing warns of an unknown desk.
15. **One hire can take longer than README.md's "under a second".** It took about 2 s where the hire
    overfilled a day, and so moved teams to other days.
