# Notes

## Rules that must always hold
These hold with or without `--keep`, however stale or edited the saved plan is.

1. If my team is due in, I have exactly one desk that day, and nobody else is given it.
2. My desk has all the equipment that I need.
3. My team is in on every weekday that it requires, and for exactly as many days as it asked.
4. If my team is split across the floor, or shares no day with a team that it needs to meet, the
   report says so, and so does my team's short one.
5. I'm told that no plan exists, or that no other week misses fewer overlaps, only if that's true.
6. I'm never seated at a word with no digit, and nothing in the middle of a row hides the desks
   after it.
7. Desks in rows that have any line between them, other than a row of the map, are never neighbors.
8. Trying other weeks never leaves me with a worse plan, by README.md's orders. So avoiding a split
   never costs an overlap. Overlaps go by their count, so it may change which are missed.
9. An office of up to five teams and 12 desks gets the best plan by those orders, on every seed.
10. A day that's just as it was saved keeps its seats. If I save a plan and keep it with the same
    three files, everyone has the same days and desks, whatever the seed.
11. If the three files get a plan without `--keep`, they get one with it, on the same seed.
12. CHANGES lists everyone whose days or desks differ from the saved plan, with exactly what
    differs, and nobody else. With `--team`, that's just those who are now in the team, and those
    who have left the roster and were saved in it.
13. Only a run that exits with 0 changes the file that `--save` names.
14. `--team` never changes the plan, or what `--save` writes. The short report has everyone in my
    team, with the days and desks that the long one gives for the same files and options.

## Other rules

### Days and desks
- A team comes in whole. With `days` of 0 it never does, and its overlaps are listed as missed. It
  still counts among the five teams of rule 9.
- One shared day is an overlap. One that both teams ask for counts once.
- Attendance is more even if the squares of the days' headcounts add up to less. A day may be left
  empty if that gains an overlap or avoids a split.
- Equipment comes before sitting together. An equipped desk may go to someone who doesn't need it.
- Each day is seated by itself, so a person's desk can differ from day to day.
- Teams that could each have a room of their own may still share one, if that moves fewer people.

### Saved plans
- The report is printed before the plan is saved, so a run whose save fails has printed it.
- A saved plan has LF line endings, and names just as the report has them.
- Every row of a saved plan needs a name and a team, and `-` isn't accepted for a day at home.
- A day no longer has "exactly its saved people" once one of them has left the roster, or their team
  has been renamed. So a split on that day is mended, even if that moves people.
- A split on a day that's seated as saved counts like any other when weeks are compared.
- A saved desk that's gone, or that lacks what its person needs now, still counts as a move.
- CHANGES spells a name as the roster does, or as the saved plan does for someone who has left.

### Short reports
- An unknown `--team` is refused before any planning, so it exits with 2 even if no plan exists.
- A short report's MISSED OVERLAPS counts just that team's. It has no closing line, such as "No
  other week misses fewer" or "Saved days came first", since that's about the whole office's count.
- Someone who has left, and was saved in a team that's now gone or renamed, is in no short report.

### The files
- The files are UTF-8. A CSV file has to have all of its columns, in any order. Other columns and
  empty rows are ignored.
- Names of people, teams, desks, equipment and columns match whatever their case, spacing and
  invisible characters. They can't have control characters. A team's can't have a `;`, and
  equipment's can't have a `;`, a `:` or a `#`.
- Every team needs someone on the roster. Everyone on it needs a listed team, and is in just one, so
  a name may be there only once.
- A line ends with LF or CR LF. Any other line break inside a line of the map is refused.
- However many lines separate two rows of the map, the report draws one row of `.` for them.
- A heading that looks like a row is refused whatever its length. So is an empty list of equipment
  whose name could be a desk's, such as `usb3:`.
- A desk's name is letters and digits, whose parts may be joined by a `-`, a `_`, or a `.` that comes
  before a digit. So a wall that's drawn as `|`, or that touches a name, is refused and not sat at.
  The digit that a name needs may be of any script.
