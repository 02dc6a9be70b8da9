#!/usr/bin/env python3
"""Runs the built program on offices that are too hard for its searches, and checks that it says so.
Each is made from a known week, so "no plan exists" or "No other week misses fewer" would be a lie.
If the searches get good enough to solve one, make it harder."""
import random

from auditor import MAY_NOT_BE_BEST, Office, Report
from harness import run, write_office

DESKS = 40


def jigsaw(name, teams_a_day, kinds, meeting_chance):
    """Deals out all of the desks to each day's teams, which are in on just that day. Everyone needs
    the equipment of the desk that they were dealt, and hopes to meet only that day's teams."""
    rng = random.Random(name)
    teams, roster = [], []
    for day in range(5):
        desks = rng.sample(range(DESKS), DESKS)
        names = [f"T{day}-{team}" for team in range(teams_a_day)]
        for index, team in enumerate(names):
            meets = ";".join(other for other in names[:index] if rng.random() < meeting_chance)
            teams.append(f"{team},1,,{meets}")
            roster += [f"P{day}-{d},{team},item{d % kinds}" for d in desks[index::teams_a_day]]

    rng.shuffle(teams)
    floor = [" ".join(f"d{desk}" for desk in range(row, row + 8)) for row in range(0, DESKS, 8)]
    for kind in range(kinds):
        floor.append(f"item{kind}: " + " ".join(f"d{desk}" for desk in range(kind, DESKS, kinds)))
    return write_office(name, teams, roster, floor)


# Hardly any week but the known one gives every day just the right mix of 20 kinds of equipment.
result = run(jigsaw("gives-up", teams_a_day=10, kinds=20, meeting_chance=0))
assert (result.returncode, result.stdout, result.stderr) == (
    4,
    "",
    "desks: no plan was found, though one may exist: try another --seed, or fewer days\n",
), result

# With smaller teams, many weeks fit, but one that has every overlap is hard to find.
folder = jigsaw("misses-some", teams_a_day=13, kinds=8, meeting_chance=0.07)
assert Report(Office(folder), run(folder)).closing_line == MAY_NOT_BE_BEST
