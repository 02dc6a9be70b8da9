# Notes

## Open questions about the spec
- May avoiding a split change which overlaps are missed, if no more of them are? It may, since weeks
  are compared by how many they miss. Rule 10 is read in that way.
- May a heading have a comment, as in `South wing: # quiet`? It's refused like any other `#` that
  doesn't begin its line, and so doesn't separate two rows.

## Rules that must always hold
1. If my team is due in, I have exactly one desk that day.
2. Nobody else is given my desk.
3. My desk has all the equipment that I need.
4. If my team is split across the floor, the report says so.
5. My team is in on every weekday that it requires, and for exactly as many days as it asked.
6. If two teams need to meet and share no day, the report says so.
7. I'm told that no plan exists only if none does.
8. I'm told that no other week misses fewer overlaps only if none does.
9. I'm never seated at a word with no digit, and nothing in the middle of a row hides the desks
   after it.
10. Avoiding a split never costs me an overlap, a required day or my equipment.
11. Trying other weeks never leaves me with a worse plan: by missed overlaps, then by splits, and
    then by even attendance.

## Other rules
- Attendance is more even if the squares of the days' headcounts add up to less. A day may be left
  empty if that gains an overlap or avoids a split.
- If nobody who is in needs equipment, and each team could have a room of its own, none is split.
- Equipment comes before sitting together. An equipped desk may go to someone who doesn't need it.
- Each day is seated afresh, so a person's desk can differ from day to day.
- A team comes in whole. With `days` of 0 it never does, and its overlaps are listed as missed.
- Nobody's days are ever cut. If they can't all be seated, no plan is printed.
- A person is in one team, so a name may be on the roster only once.
- One shared day is an overlap. One that both teams ask for counts once.
- Names of people, teams, desks, equipment and columns match whatever their case, spacing and
  invisible characters. They can't have control characters. A team's can't have a `;`, and
  equipment's can't have a `,`, a `;`, a `:` or a `#`.
- Every team needs someone on the roster, and everyone on the roster needs a listed team.
- The files are UTF-8. A CSV file has to have all of its columns, in any order. Other columns and
  empty rows are ignored.
- A line ends with LF or CR LF. Any other line break inside a line of the map is refused.
- A blank line between two rows of the map separates them, as a row of `.` would. So does a comment
  with no words, such as `#####`, and a line with nothing after its colon, such as `South wing:`.
  Other comments and lists of equipment don't.
- A desk's name is letters and digits, whose parts may be joined by a `-`, a `_`, or a `.` that comes
  before a digit. So a wall that's drawn as `|`, or that touches a name, is refused and not sat at.
  The digit that a name needs may be of any script.
