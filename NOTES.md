# Notes

## Open questions about the spec
- Are "required days" a number of days, or particular weekdays? A team can give either or both.
- How much overlap do teams that "need to meet" want? One shared day a week is taken to be enough.
- Which matters more, an overlap or a team sitting together? Overlaps come first.
- What if the required days can't all be seated? Nobody's days are cut: the command prints no plan,
  and says what is short.
- Can someone belong to two teams? Not here: a name may be on the roster only once.

## Rules that must always hold
1. If my team is due in, I have exactly one desk that day.
2. Nobody else is given my desk.
3. My desk has all the equipment that I need.
4. If my team is split across the floor, the report says so.
5. My team is in on every weekday that it requires, and for exactly as many days as it asked.
6. If two teams need to meet and share no day, the report says so.
7. I'm told that no plan exists only if none does.
