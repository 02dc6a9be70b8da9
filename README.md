# Office Days and Desks

`desks` is for an office manager whose company has more people than desks. You give it the teams, a
roster and a map of the floor. It picks each team's weekdays in the office, so that teams that work
together overlap, and it seats each team in one connected patch of desks.

## Making a plan

Build the program, and run it on the example's three files. Every command on this page runs from the
project's top folder. What follows a command is part of what it prints.

    $ stet build -o tmp/desks
    $ tmp/desks example/teams.csv example/roster.csv example/floor.txt
    MISSED OVERLAPS: 1 of 30
    Finance and Legal: the days that they asked for have none in common
    No other week misses fewer.

    SPLIT TEAMS: 0

The report has the week, the overlaps that couldn't be arranged, any team that had to be split, a
floor map for each day, and everyone's desks. [The three files](#the-three-files) says how to write
your own.

The example has 200 people and 120 desks, and takes about a second. A floor that makes splits hard
to avoid, or scores of tiny teams, takes several. If most people need scarce equipment, of many
kinds, or hundreds of teams all hope to meet, it can take minutes.

The same files always give the same plan, and `--seed 2` asks for another. In a large office,
another seed may avoid a split, or move fewer people from a saved plan. The report doesn't say when
it would, so try a few.

## Which week it chooses

It compares plans in this order:

1. The fewest missed overlaps.
2. Then the fewest splits, as SPLIT TEAMS counts them: one for each team on each day.
3. Then the most even attendance.

It chooses days first, and seats them. If that splits a team, it tries other weeks, in which several
teams may trade days. That has a fixed amount of work, which adds up to about five seconds for 200
people. So a large office may keep a split that some other week avoids, or have less even days than it
could.

An office of up to five teams and 12 desks is searched in full, with or without `--keep`. It gets the
best plan on every seed, which may take up to five seconds.

## Keeping a plan

`--save` also writes the plan as CSV, with a desk in each day's cell, or nothing for a day at home.

    $ tmp/desks example/teams.csv example/roster.csv example/floor.txt --save tmp/plan.csv
    $ head -2 tmp/plan.csv
    name,team,Mon,Tue,Wed,Thu,Fri
    Ines Diaz,Platform,,A02,E05,C15,

Only a run that exits with 0 changes the file. `--save` refuses to overwrite one of the three files,
but it replaces any other without asking, even one that isn't a plan. It also drops any column that
you added to the plan, such as notes.

`--keep` starts from a saved plan, and changes as little as it can. The report gains a section that
says whom to tell. Here Operations hires someone, and Kai Diaz leaves:

    $ grep -v "Kai Diaz" example/roster.csv > tmp/roster.csv
    $ echo "Nia Cole,Operations," >> tmp/roster.csv
    $ tmp/desks example/teams.csv tmp/roster.csv example/floor.txt --keep tmp/plan.csv
    CHANGES: 3
    Omar Novak: Mon A10 to D11
    Nia Cole: new
    Kai Diaz: left

A day that's lost or gained is shown as `Tue A2 to home` or `Wed home to B1`.

You may edit the file, but take care with a spreadsheet. It may turn desk `3.10` into `3.1`, or `02`
into `2`, and that desk then counts as gone, with no warning. It may also take a name such as `=1+1`
for a formula, since names are saved just as they are.

A name that's given twice, a desk that's given twice on one day, or a cell that couldn't be a desk's
name is refused. People, teams and desks that no longer exist aren't mistakes, and today's three
files always outrank the saved plan. People are matched by name, and plans are compared in this
order:

1. The fewest lost days: saved days on which someone is no longer in.
2. Then the fewest missed overlaps.
3. Then the fewest splits.
4. Then the fewest moves: saved days on which someone has another desk.
5. Then the most even attendance.

But a day that has exactly its saved people, in their saved teams, whose saved desks all still exist
and have what they need, is seated as it was saved, even with a split. So the same three files give
the same plan back, on any seed.

The effort is bounded, so an office of more than five teams or 12 desks may lose a day, miss an
overlap, keep a split or move someone where another plan wouldn't, mostly after a large change. For
200 people, one hire usually takes under a second, or a second or two if it overfills a day. A plan
that's badly out of date takes about five. If it finds no week near the saved one, it first looks
for one just as it does without `--keep`, and so takes as long as that too.

In an office of any size, no team is split on a day when nobody who is in needs equipment and each
team could have a room of its own, unless that day is seated as it was saved. A room is any connected
group of desks. So one hire may make whole teams trade rooms, with as few moves as it can find.

## One team's part

`--team` prints a short report in place of the long one, ready to paste into a message. It has the
team's days, and then each of its people's desks, in the roster's order. A team that never comes in
has `no days` on each line.

    $ tmp/desks example/teams.csv example/roster.csv example/floor.txt --team Legal
    TEAM Legal: Fri
    Dev Silva: Fri E16
    Wen Abbott: Fri D15
    Quinn Haddad: Fri E15
    Kai Diaz: Fri D14
    Mateo Diaz: Fri D16

If the team misses an overlap or is split, MISSED OVERLAPS or SPLIT TEAMS follows, with just its own
lines. With `--keep`, CHANGES comes last, even if its count is 0. It has just those who are now in the
team, and those who have left the roster and were saved in it. So someone who changes teams has no
line in the old team's short report, and you have to tell that team yourself.

Print every team's short report before you save over the kept plan. Once it's saved, there's nothing
left to differ from, and the later reports say `CHANGES: 0`, as the last command here does.

    $ tmp/desks example/teams.csv tmp/roster.csv example/floor.txt --keep tmp/plan.csv --team Legal
    CHANGES: 1
    Kai Diaz: left
    $ tmp/desks example/teams.csv tmp/roster.csv example/floor.txt --keep tmp/plan.csv --save tmp/plan.csv
    $ tmp/desks example/teams.csv tmp/roster.csv example/floor.txt --keep tmp/plan.csv --team Legal
    CHANGES: 0

The name matches whatever its case and spacing, and one that no team has exits with 2. The whole
office is still planned, just as it is without `--team`, and `--save` still writes all of it.

## The three files

**teams.csv** has a row for each team. `days` is how many days a week it's in, and `required` has the
weekdays that must be among them. With `days` empty, it's in on just those. `meets` has the teams that
it hopes to share a day with.

    team,days,required,meets
    Design,2,Tue,Sales; Legal
    Sales,3,Mon,
    Legal,,Thu Fri,Sales

**roster.csv** has a row for each person, with any equipment that they need. Put `;` between two
items, since a comma in the name of equipment is refused, here and on the map.

    name,team,needs
    Ann,Design,standing desk; drawing tablet
    Bo,Design,
    Cy,Sales,
    Di,Sales,standing desk
    Ed,Sales,
    Flo,Legal,

In any of the CSV files, a quote that opens a cell runs to the next quote, even over line ends. So a
stray one can hide people. If Ann's note is `"tall` and Bo's, on the next line, is `27"`, Bo's row
becomes part of Ann's note, and he gets no desk and no warning.

**floor.txt** draws the desks by name, in rows of equal length. Desks are neighbors if they're side by
side or one above the other, or if there's nothing between them but `~`, an aisle that people can talk
across. A `.` is a wall or an empty space, and separates them. A line with a colon lists the desks
that have one piece of equipment.

    A1 A2 ~ A3
    B1 B2 . .
    standing desk: A1 A3
    drawing tablet: A1

A desk's name needs at least one digit, as in `7`, `north-3` or `3.14`. So `Kitchen` in a row is
refused, but a label such as `Room2` is taken for a desk. Write `.` for a space that isn't one.

A comment starts with `#` and has a line to itself, which may be indented. A `#` on any other line is
refused, but a row that begins with `#` is taken for a comment. Write `.` for a wall.

A line with nothing after its colon, such as `Floor 2:` or `South wing:`, is a heading. But it's
refused if it would be a row with a desk in it without the colon. So a heading such as `L2:` is
refused. Write `# L2` instead.

Two rows touch only if one is on the very next line after the other. A blank line, a comment, a
heading or a list of equipment between them separates them, as a row of `.` would. So a note in the
middle of a room divides the room. A row of `~` is a row like any other, so people talk across it.

Each day's map shows the same grid with a team's tag on each desk, or `___` where it's free:

    THURSDAY: 3 of 5 desks in use
    DES  ___  ~  ___
    DES  LEG  .  .

A tag is made from a team's name, with a number added if another team has it already. So it can look
like another team's: with Team 1 to Team 13, Team 10 is `T12`. The table at the top of the report
says whose each tag is.

## Exit codes

| Exit code | Meaning |
|-|-|
| 0 | A plan was printed. It may list missed overlaps or split teams. |
| 1 | No plan exists. The message says what is short. |
| 2 | A file or the command line has a mistake. |
| 3 | The output or the saved plan couldn't be written. |
| 4 | The search found no plan, but couldn't rule one out. |
| 141 | Whatever was reading the output stopped, as `head` does. |

## What is proved, and what is only tested

The proofs start from the teams, the roster, the map's grid and any saved plan as they were read. They
stop at the plan and its lists, such as the list of split teams. So reading the files, telling which
spellings are the same name, and putting the right lists into the report and into words are only
tested. The proofs don't rule out a crash, or a run that never ends.

**Three rules are checked on every run,** with or without `--keep`, before anything is printed. It's
proved that the report is made from a plan for your office that has passed the check, and that the
check passes exactly the plans in which:
- everyone due in has exactly one desk, and no desk has two people
- everyone's desk has all the equipment that they need
- each team is in on its required weekdays, and for exactly its number of days

**These are proved,** for an office of any size.

Of a run:
- When it's asked for a plan, it exits with 0 only if it has printed the whole report, long or short.
- It exits with 1, for "no plan exists", only if no plan at all would pass that check.
- Nothing is saved until the whole report has been printed, and `--save` is handed the plan that was
  reported on.

Of the floor and the teams:
- Every desk's name has a digit, so nobody is seated at a word that has none.
- Two desks are neighbors exactly if they share a row or a column of the grid, with nothing but
  aisles between them.
- A team is listed as split on a day exactly if its desks don't make one connected patch.
- A split team's patches have just that team's desks, each once. Each patch is connected, and no two
  of them touch.
- The list of missed overlaps has exactly the hoped-for pairs that share no day.
- No two teams have the same tag on the maps.

Of the choice of week:
- The search calls a week the best only if no plan misses fewer overlaps. That the report says "No
  other week misses fewer" only for such a week is only tested.
- Trying other weeks never gives a worse plan than the first, by the orders above. Without `--keep`,
  a first plan that has no split is left as it is, unless the office is small enough to search in
  full. Counting lost days and moves is only tested.
- The full search leaves a plan as it is, unless it has a better one. That it finds the best is only
  tested.

With `--keep`:
- A saved plan is never the reason that no week is found: the search gives up only after the usual
  one has too. That the usual one then runs just as it would without `--keep`, on the same seed, is
  only tested.
- The list of changes has everyone on the roster who is new or whose week differs, once each, and
  nobody else. It has just the days that differ, with the old and the new desk for each. The order of
  the people is only tested.
- The list of leavers has exactly the saved names that aren't on the roster.

With `--team`:
- It picks the team of that name. If there's none, it's refused before anything is printed or saved.
- The search isn't told which team you asked for. It gets just the office, the seed and any saved plan.
- The short report's lists have exactly the team's people, in the roster's order, its days, in weekday
  order, and its own missed overlaps and splits.
- Its changes are exactly those of the people who are now in the team, and its leavers are those who
  were saved in it.

The claims are beside the code, and src/proofs/ has the longer arguments about the searches.

**These are only tested:**
- The files are read correctly, and the plan and those lists are put into the right words. Scripts
  check the printed report against the files, for five companies of 200 people and 120 desks
  (test/audit.py), and for small offices that are drawn at random, with odd floors and several needs
  for one person (test/drawn.py).
- Any line between two rows separates them, and a row that ends with a colon is refused.
- A short report has the long one's days and desks, and `--save` writes the same bytes with it.
  test/short.py compares them for every team of the example, and of drawn offices.
- The reasons that are given for a missed overlap, or for having no plan, are the right ones.
- A plan is found if there is one, and a chosen week then gets its desks. Small offices are compared
  with trying every week. A large one with scarce equipment may exit with 4 though it has a plan, as
  one in test/cut_short.py does.
- Exit codes 2, 3, 4 and 141 mean what the table says.
- `--save` writes the right rows, and a save that fails at any one step leaves the old file.
- A plan that's saved and kept comes back the same, and a day that's just as it was saved keeps its
  seats.
- A plan stays close to the saved one. Offices of up to nine desks that have drifted from their
  saved plans are compared with every week and every seating (test/drawn_keep.py). test/keep.py adds
  a hire to each of the example's teams, which costs no day, no split and at most three moves, and
  times each run.
- No team is split if each could have a room. With `--keep`, test/drawn_rooms.py tries offices of up
  to 30 rooms, and compares the moves with every seating for those of up to ten.
- A small office gets the best plan. Offices of up to five teams and 12 desks are timed, and compared
  with every week and every seating, with and without `--keep` (test/drawn_small.py). test/rooms.py
  has two large ones with walled rooms. There each search stops after a fixed amount of work, so a
  large office may get a missed overlap or a split that some other plan avoids.
- The commands on this page print what's shown (test/readme.py).

Nothing limits the time of a whole run. The search for a week starts again whenever its week turns
out to be short of some mix of equipment.
