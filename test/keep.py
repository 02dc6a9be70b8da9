#!/usr/bin/env python3
"""Saves the plan for the example's 200 people, and keeps it through changes large and small."""
import random
import time
from pathlib import Path

from auditor import Office, Report
from harness import EXAMPLE, example_lines, read_plan, run, write_office, write_plan

teams, roster, floor = example_lines()
first = Report(Office(EXAMPLE), run(EXAMPLE, options=["--save", "plan.csv"]))
saved = read_plan(Path("plan.csv"))
assert saved == first.rows


def keep(name, teams=teams, roster=roster, rows=saved, seed=1):
    folder = write_office(name, teams, roster, floor)
    write_plan(folder / "plan.csv", rows)
    start = time.monotonic()
    result = run(folder, seed, ["--keep", folder / "plan.csv"])
    assert time.monotonic() - start < 15, name
    return Report(Office(folder), result, rows)


def cost(report):
    return report.lost, len(report.splits), report.moves


for seed in range(1, 6):
    assert keep(f"same-{seed}", seed=seed).rows == saved

for team in (row.split(",")[0] for row in teams):
    lost, splits, moves = cost(keep(f"hire-{team}", roster=roster + [f"New Hire,{team},"]))
    assert (lost, splits) == (0, 0) and moves <= 3, (team, lost, splits, moves)

# Monday has nine free desks, which are scattered over the floor and have to be brought together.
newcomers = [f"Newcomer {n},Events," for n in range(7)]
lost, splits, moves = cost(keep("new-team", teams + ["Events,,Mon,"], roster + newcomers))
assert (lost, splits) == (0, 0) and moves <= 8, (lost, splits, moves)

# Friday has eight free desks, so nine hires cost someone a day. Legal and Operations can't move, and
# the smallest of the rest that can, Security, has seven people.
report = keep("overflow", roster=roster + [f"Hire {n},Legal," for n in range(9)])
assert (report.lost, len(report.splits)) == (7, 0), cost(report)

# With every week given to the wrong person, each of the searches uses all of its effort.
names = [row[0] for row in saved]
random.Random(1).shuffle(names)
assert not keep("shuffled", rows=[[name] + row[1:] for name, row in zip(names, saved)]).splits

# A plan with hardly anything to keep is no reason for a worse week.
report = keep("one-row", rows=saved[:1])
assert cost(report) == (0, 0, 0) and len(report.missed) == len(first.missed)
