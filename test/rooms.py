#!/usr/bin/env python3
"""Runs the built program on companies of 200 people and 120 desks in walled rooms, where the choice
of days decides whether teams can sit together."""
from auditor import Office, Report, run, write_office


def rooms(widths, depth):
    return [
        " . ".join(" ".join(f"r{room}-{y}-{x}" for x in range(w)) for room, w in enumerate(widths))
        for y in range(depth)
    ]


# Only one room holds a team of 12, so each of the five needs a different day.
sizes = [12] * 5 + [4] * 35
folder = write_office(
    "one-large-room",
    [f"T{team},1,," for team in range(len(sizes))],
    [f"P{team}-{member},T{team}," for team, size in enumerate(sizes) for member in range(size)],
    rooms([6] + [2] * 27, depth=2),
)
for seed in range(1, 7):
    report = Report(Office(folder), run(folder, seed))
    assert not report.splits, (seed, list(report.splits))
    assert [len(team_at) for team_at in report.team_at] == [40] * 5, seed
