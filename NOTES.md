# Notes

## Open questions about the spec
- Does a row of `~` count as a "line between" two rows of desks? I took it that it doesn't. It's a
  row itself, and README.md and the example have people talk across it. So it still joins the rows
  on the lines just above and below it.

## Rules that must always hold
1. If my team is due in, I have exactly one desk that day.
2. Nobody else is given my desk.
3. My desk has all the equipment that I need.
4. If my team is split across the floor, the report says so, and so does my team's short one.
5. My team is in on every weekday that it requires, and for exactly as many days as it asked.
6. If two teams need to meet and share no day, the report says so, and so does each one's short one.
7. I'm told that no plan exists only if none does.
8. I'm told that no other week misses fewer overlaps only if none does.
9. I'm never seated at a word with no digit, and nothing in the middle of a row hides the desks
   after it.
10. Avoiding a split never costs me an overlap, a required day or my equipment. Overlaps go by
    their count, so it may change which are missed.
11. Trying other weeks never leaves me with a worse plan: by missed overlaps, then by splits, and
    then by even attendance. With `--keep`, lost days come before those, and moves after splits.
12. If I save a plan and keep it with the same three files, everyone has the same days and desks,
    whatever the seed.
13. CHANGES lists everyone whose days or desks differ from the saved plan, with exactly what
    differs, and nobody else. With `--team`, that's just those who are now in the team, and those
    who have left the roster and were saved in it.
14. No saved plan, however stale or edited, costs anyone their one desk, their equipment or a
    required day, or hides a split.
15. If the three files get a plan without `--keep`, they get one with it, on the same seed.
16. Only a run that exits with 0 changes the file that `--save` names.
17. The short report has everyone in my team, with the same days and desks that the long one gives
    for the same files and options.
18. `--team` never changes the plan, or what `--save` writes.
19. Desks in rows that have any line between them, other than a row of the map, are never neighbors.
20. With or without `--keep`, an office of up to five teams and 12 desks gets the best plan by
    README.md's orders, on every seed.
21. A day that's just as it was saved keeps its seats.

## Other rules
- Attendance is more even if the squares of the days' headcounts add up to less. A day may be left
  empty if that gains an overlap or avoids a split.
- If nobody who is in needs equipment, and each team could have a room of its own, none is split.
  That holds with `--keep` too, in an office of any size, on every day but one that's seated as saved.
  Teams may still share a room, if that moves fewer people. A room is any connected group of desks.
- An office's five teams, for the full search, include any that never come in.
- Equipment comes before sitting together. An equipped desk may go to someone who doesn't need it.
- Each day is seated by itself, so a person's desk can differ from day to day.
- A day no longer has "exactly its saved people" once one of them has left the roster, or their team
  has been renamed. So a split on that day is mended, even if that moves people.
- The report is printed before the plan is saved, so a run whose save fails has printed it.
- A saved plan has LF line endings, and names just as the report has them, even one that a
  spreadsheet would take for a formula.
- Every row of a saved plan needs a name and a team. A day at home is an empty cell, and not `-`.
- A saved desk that's gone, or that lacks what its person needs now, still counts as a move.
- A split on a day that's seated as saved counts like any other when weeks are compared.
- CHANGES spells a name as the roster does, or as the saved plan does for someone who has left.
- An unknown `--team` is refused before any planning, so it exits with 2 even if no plan exists.
- A short report's MISSED OVERLAPS counts just that team's, and has no closing line such as "No
  other week misses fewer", since that's about the whole office's count.
- Someone who has left, and was saved in a team that's now gone or renamed, is in no short report.
- A team comes in whole. With `days` of 0 it never does, and its overlaps are listed as missed.
- Nobody's days are ever cut. If they can't all be seated, no plan is printed.
- A person is in one team, so a name may be on the roster only once.
- One shared day is an overlap. One that both teams ask for counts once.
- Names of people, teams, desks, equipment and columns match whatever their case, spacing and
  invisible characters. They can't have control characters. A team's can't have a `;`, and
  equipment's can't have a `,`, a `;`, a `:` or a `#`.
- Every team needs someone on the roster, and everyone on the roster needs a listed team.
- The files are UTF-8. A CSV file has to have all of its columns, in any order. Other columns and
  empty rows are ignored.
- A line ends with LF or CR LF. Any other line break inside a line of the map is refused.
- However many lines separate two rows of the map, the report draws one row of `.` for them.
- A heading with a comment, as in `South wing: # quiet`, is refused. So is one that looks like a row,
  whatever its length, and an empty list of equipment whose name could be a desk's, such as `usb3:`.
- A desk's name is letters and digits, whose parts may be joined by a `-`, a `_`, or a `.` that comes
  before a digit. So a wall that's drawn as `|`, or that touches a name, is refused and not sat at.
  The digit that a name needs may be of any script.
