# Office Days and Desks

`desks` picks in-office weekdays for teams that share too few desks, so that collaborators overlap,
and seats each team in a connected patch. It prints the week, the overlaps that it couldn't arrange,
any team that it had to split, a floor map for each day, and everyone's desks.

    stet build -o tmp/desks
    tmp/desks example/teams.csv example/roster.csv example/floor.txt

That example has 200 people and 120 desks, and takes about a second. A floor that makes splits hard
to avoid, or scores of tiny teams, takes several. The same files always give the same plan, and
`--seed 2` asks for another.

## The three files

**teams.csv** has a row for each team. `days` is how many days a week it's in, and `required` has the
weekdays that must be among them. With `days` empty, it's in on just those. `meets` has the teams that
it hopes to share a day with.

    team,days,required,meets
    Design,2,Tue,Sales; Legal
    Sales,3,Mon,
    Legal,,Thu Fri,Sales

**roster.csv** has a row for each person, with any equipment that they need.

    name,team,needs
    Ann,Design,standing desk; drawing tablet
    Bo,Design,
    Cy,Sales,
    Di,Sales,standing desk
    Ed,Sales,
    Flo,Legal,

**floor.txt** draws the desks by name, in rows of equal length. Desks are neighbors if they're side by
side or one above the other, or if there's nothing between them but `~`, an aisle that people can talk
across. A `.` is a wall or an empty space, and separates them. A line with a colon lists the desks
that have a piece of equipment, and `#` starts a comment.

    A1 A2 ~ A3
    B1 B2 . .
    standing desk: A1 A3
    drawing tablet: A1

Each day's map shows the same grid with a team's tag on each desk, or `___` where it's free:

    THURSDAY: 3 of 5 desks in use
    DES  ___  ~  ___
    DES  LEG  .  .

| Exit code | Meaning |
|-|-|
| 0 | A plan was printed. It may list missed overlaps or split teams. |
| 1 | No plan exists. The message says what is short. |
| 2 | A file or the command line has a mistake. |
| 3 | The output couldn't be written. |
| 4 | The search found no plan, but couldn't rule one out. |

## How sure is it?

**Checked on every run,** before anything is printed. It's proved that the check passes exactly the
plans in which:
- everyone due in has exactly one desk, and no desk has two people
- everyone's desk has all the equipment that they need
- each team is in on its required weekdays, and for exactly its number of days

**Proved:**
- A day's list of split teams has every team whose desks fall into groups with no neighbors between
  them, and no team that sits in one connected patch.
- The list of missed overlaps has exactly the hoped-for pairs that share no day.
- No two teams have the same tag.

**Only tested:**
- Reading the files, including which desks are neighbors, and turning the plan and those lists into
  text. test/audit.py checks the printed report against the files, for 200 people and 120 desks.
- That "no plan exists" and "No other week misses fewer" are true. They're compared with trying every
  week, for small offices.
- How good a plan is. Both searches stop after a fixed amount of work, so a large office may get a
  missed overlap or a split that some other plan avoids.
