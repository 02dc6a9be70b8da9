#!/usr/bin/env python3
"""Runs the built program on companies of 200 people and 120 desks in walled rooms, where the choice
of days decides whether teams can sit together."""
from auditor import Office, Report
from harness import run, write_office


def rooms(widths, depth):
    return [
        " . ".join(" ".join(f"r{room}-{y}-{x}" for x in range(w)) for room, w in enumerate(widths))
        for y in range(depth)
    ]


def roster(sizes):
    return [f"P{team}-{n},T{team}," for team, size in enumerate(sizes) for n in range(size)]


# Only one room holds a team of 12, so each of the five needs a different day.
sizes = [12] * 5 + [4] * 35
teams = [f"T{team},1,," for team in range(40)]
folder = write_office("one-large-room", teams, roster(sizes), rooms([6] + [2] * 27, depth=2))
for seed in range(1, 7):
    report = Report(Office(folder), run(folder, seed))
    assert not report.splits, (seed, list(report.splits))
    assert [len(team_at) for team_at in report.team_at] == [40] * 5, seed

# Every desk is needed every day, so each day's teams have to fill the four rooms exactly. The first
# week has 2 splits, and the search for a better one uses all of its effort.
sizes = [18, 16, 15, 14, 13, 12, 12, 11, 10, 10, 9, 9, 8, 8, 7, 7, 6, 6, 5, 4]
teams = [f"T{team},3,,T{(team + 7) % 20}" for team in range(20)]
folder = write_office("four-rooms", teams, roster(sizes), rooms([5] * 4, depth=6))
assert len(Report(Office(folder), run(folder)).splits) < 2
