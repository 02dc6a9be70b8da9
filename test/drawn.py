#!/usr/bin/env python3
"""Runs the built program on small offices that are drawn at random, with odd floors, several needs
for one person and sloppy spelling. It audits each report, and compares each answer with trying
every week. For a longer run, give it the number of offices."""
import itertools
import random
from functools import cache

from auditor import DAYS, IS_BEST, Office, Report
from harness import check_seeds, number_given, run, write_office

TEAMS = ["Design", "Desktop", "Sales East", "Été", "R&D"]
EQUIPMENT = ["lamp", "standing desk", "arm", "dual monitors"]


def sloppy(rng, name):
    return rng.choice([name, name.upper(), name.lower(), f" {name.replace(' ', '  ')} "])


def draw_floor(rng):
    """Returns the lines of a map, and the equipment of each desk."""
    width, height = rng.choice([(1, 9), (9, 1), (2, 6), (3, 3), (4, 4), (7, 3)])
    weights = rng.choice([(1, 0, 0), (5, 2, 1), (3, 4, 0), (3, 0, 3), (2, 2, 2)])
    lines, equipment = [], {}
    for y in range(height):
        row = rng.choices(["desk", "~", "."], weights, k=width)
        if y == height - 1 and not equipment:
            row[0] = "desk"
        for x in range(width):
            if row[x] == "desk":
                row[x] = f"{rng.choice(['d', 'É', 'window-'])}{x}{y}"
                equipment[row[x]] = [item for item in EQUIPMENT if rng.random() < 0.45]
        lines.append(rng.choice([" ", "\t", "   "]).join(row))
        lines += rng.choice([[], [], [" # note: x"]])
        lines += rng.choice([[], [], [], [], [""], ["# a comment"]])

    for item in EQUIPMENT:
        desks = " ".join(sloppy(rng, desk) for desk in equipment if item in equipment[desk])
        lines.insert(rng.randint(0, len(lines)), f"{sloppy(rng, item)}: {desks}")
    return lines, list(equipment.values())


def draw_office(seed):
    rng = random.Random(seed)
    floor, equipment = draw_floor(rng)
    names = rng.sample(TEAMS, rng.randint(1, 5))
    teams, roster = [], []
    for name in names:
        day_count = rng.choice([0, 1, 1, 1, 2, 2, 2, 3, 3, 4, 5])
        required = rng.sample(DAYS, min(day_count, rng.choice([0, 0, 1, 2])))
        days = "" if len(required) == day_count > 0 and rng.random() < 0.5 else day_count
        weekdays = " ".join(sloppy(rng, rng.choice([day, day[:3]])) for day in required)
        meets = ";".join(sloppy(rng, other) for other in names if other != name and rng.random() < 0.5)
        teams.append(f"{name},{days},{weekdays},{meets}")

        # Each team's needs are taken from real desks, or hardly any office would have a plan.
        for kit in rng.sample(equipment, rng.randint(1, max(1, 2 * len(equipment) // 3))):
            needs = [item for item in kit if rng.random() < 0.7] * rng.choice([0, 1, 1, 2])
            if rng.random() < 0.02:
                needs.append(rng.choice(EQUIPMENT))
            cell = ";".join(sloppy(rng, item) for item in needs)
            roster.append(f"Person {len(roster)},{sloppy(rng, name)},{cell}")

    rng.shuffle(roster)
    return write_office(f"office-{seed}", teams, roster, floor)


def can_seat(office, teams):
    """Seats one person after another, moving those who are in the way."""
    needs_at = {}

    def seat(needs, tried):
        for desk, equipment in office.equipment.items():
            if needs <= equipment and desk not in tried:
                tried.add(desk)
                if desk not in needs_at or seat(needs_at[desk], tried):
                    needs_at[desk] = needs
                    return True
        return False

    return all(seat(needs, set()) for _, team, needs in office.people if team in teams)


def choices_of(office, team):
    weeks = itertools.combinations(range(5), office.day_counts[team])
    return [set(days) for days in weeks if office.required[team] <= set(days)]


def misses_of_every_week(office):
    """Returns the set of missed overlaps for each week that can be seated."""
    teams = list(office.day_counts)
    fits = cache(lambda present: can_seat(office, present))
    found = set()
    for choices in itertools.product(*(choices_of(office, team) for team in teams)):
        week = dict(zip(teams, choices))
        if all(fits(tuple(team for team in teams if d in week[team])) for d in range(5)):
            apart = (pair for pair in office.hoped if not set.intersection(*map(week.get, pair)))
            found.add(frozenset(apart))
    return found


def check(seed):
    """Returns the kinds of case that this office was."""
    folder = draw_office(seed)
    office, result = Office(folder), run(folder, seed)
    weeks = misses_of_every_week(office)
    if not weeks:
        assert (result.returncode, result.stdout) == (1, ""), result
        assert result.stderr.startswith("desks: no plan exists: "), result
        return {"no plan"}

    report = Report(office, result)
    assert len(report.missed) == min(len(misses) for misses in weeks)
    assert report.closing_line == (IS_BEST if report.missed else None)
    for pair, reason in report.missed.items():
        first, second = (set().union(*choices_of(office, team)) for team in pair)
        if not first & second:
            assert reason == "the days that they asked for have none in common"
        elif reason == "no day that they could share has the desks for both":
            assert all(pair in misses for misses in weeks)
        else:
            assert reason == "it didn't fit in with the rest of the week"

    kinds = {"split" if report.splits else "no split", *report.missed.values()}
    if any(len(needs) > 1 and report.days[team] for _, team, needs in office.people):
        kinds.add("several needs")
    return kinds


check_seeds(check, range(number_given(150)), kind_count=7)
