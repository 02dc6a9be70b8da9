#!/usr/bin/env python3
"""Runs the built program on companies of 200 people and 120 desks, and checks what it prints
against the input files alone, as a careful office manager would."""
import random

from auditor import DAYS, Office, Report
from harness import EXAMPLE, run, write_office


def audit(folder):
    """Returns the numbers of missed overlaps and of splits."""
    office = Office(folder)
    assert (len(office.people), len(office.neighbors)) == (200, 120)
    report = Report(office, run(folder))
    return len(report.missed), len(report.splits)


def company(name, sizes, day_counts, partner_count, walls=()):
    """Writes the files for a made-up company, whose floor has 8 rows of 15 desks."""
    rng = random.Random(name)
    teams, roster = [], []
    for team, size in enumerate(sizes):
        required = DAYS[team % 5][:3] if team % 4 == 0 else ""
        others = [f"T{other}" for other in range(len(sizes)) if other != team]
        meets = ";".join(rng.sample(others, partner_count))
        teams.append(f"T{team},{day_counts[team % len(day_counts)]},{required},{meets}")
        for _ in range(size):
            person = len(roster) + 1
            needs = {0: "lamp", 11: "arm"}.get(person % 20, "")
            roster.append(f"P{person},T{team},{needs}")

    floor = [" ".join(f"d{15 * y + x}" + " ." * (x in walls) for x in range(15)) for y in range(8)]
    for item in ["lamp", "arm"]:
        floor.append(f"{item}: " + " ".join(f"d{desk}" for desk in rng.sample(range(120), 12)))

    return write_office(name, teams, roster, floor)


assert audit(EXAMPLE) == (1, 0)
assert run(EXAMPLE).stdout == run(EXAMPLE).stdout

sizes = [22, 18, 14, 13, 7, 10, 11, 9, 24, 20, 12, 10, 5, 8, 6, 11]
assert audit(company("every-desk-every-day", sizes, [3], 2)) == (0, 0)
assert audit(company("pairs", [2] * 100, [2, 3], 1))[1] == 0

# These two can't have everything, so they show that the report owns up to it.
assert audit(company("everyone-meets", [20] * 10, [1, 2], 9))[0] > 0
assert audit(company("narrow-rooms", sizes, [2, 3], 2, walls=[1, 3, 5, 7, 9, 11, 13]))[1] > 0
