#!/usr/bin/env python3
"""Runs the built program on companies of 200 people and 120 desks, where many kinds of equipment are
scarce at once. Each is made from a known plan."""
import random

from auditor import DAYS, Office, Report
from harness import run, write_office


def company(name, seed, team_sizes, kinds, need_chance, meeting_chance):
    """Seats one team after another at desks that are free on all of its days. Each person may need
    any of the equipment of that desk."""
    rng = random.Random(seed)
    floor = [" ".join(f"d{15 * y + x}" for x in range(15)) for y in range(8)]
    desks_with = {f"item{kind}": rng.sample(range(120), 15) for kind in range(kinds)}
    floor += [f"{item}: " + " ".join(f"d{d}" for d in desks) for item, desks in desks_with.items()]

    teams, roster, taken = [], [], set()
    for attempt in range(2000):
        days = rng.sample(DAYS, rng.choice([3] if attempt < 1000 else [1, 2]))
        free = [desk for desk in range(120) if all((day, desk) not in taken for day in days)]
        size = min(rng.randint(*team_sizes), 200 - len(roster))
        if not 0 < size <= len(free):
            continue

        team = len(teams)
        for desk in rng.sample(free, size):
            taken |= {(day, desk) for day in days}
            kit = [item for item, desks in desks_with.items() if desk in desks]
            needs = ";".join(item for item in kit if rng.random() < need_chance)
            roster.append(f"P{len(roster)},T{team},{needs}")
        meets = ";".join(f"T{other}" for other in range(team) if rng.random() < meeting_chance)
        required = " ".join(day for day in days if rng.random() < 0.1)
        teams.append(f"T{team},{len(days)},{required},{meets}")

    assert len(roster) == 200
    return write_office(name, teams, roster, floor)


# Hoping for many overlaps mustn't cost a company its plan.
folder = company("many-hopes", 1, team_sizes=(3, 8), kinds=12, need_chance=1, meeting_chance=0.4)
Report(Office(folder), run(folder))
