#!/usr/bin/env python3
"""Draws offices at the limit of what's searched in full, which is five teams and 12 desks. It times
each run, and compares its plan with every week and every seating. For a longer run, give it a number
to multiply the count of offices by."""
import os
import random
from functools import partial

from auditor import Office, Report
from drawing import draw_person, draw_team
from harness import check_seeds, number_given, run, write_office, write_plan
from model import Model, score_of

ITEMS = ["lamp", "arm", "phone"]


def draw_floor(rng, shapes):
    """Returns the lines of a map with no equipment, and its desks."""
    width, height = rng.choice(shapes)
    places = rng.sample(range(width * height), rng.choice([11, 12, 12]))
    cells = [f"d{at}" if at in places else "." for at in range(width * height)]
    lines = [" ".join(cells[at : at + width]) for at in range(0, len(cells), width)]
    return lines, [f"d{at}" for at in places]


def full_day(rng):
    """Nearly every desk is needed on Monday, and scarce equipment makes some split likely."""
    floor, desks = draw_floor(rng, [(13, 1), (14, 1), (7, 2), (8, 2)])
    equipped = {item: rng.sample(desks, rng.randint(2, 3)) for item in ITEMS}
    floor += [f"{item}: {' '.join(at)}" for item, at in equipped.items()]
    count = rng.randint(2, 4)
    roster = []
    for n, desk in enumerate(rng.sample(desks, len(desks) - rng.choice([0, 0, 1, 2]))):
        team = n if n < count else rng.choice([0, rng.randrange(count)])
        needs = [item for item in ITEMS if desk in equipped[item] and rng.random() < 0.6]
        roster.append(f"P{n},T{team},{';'.join(needs)}")
    return [f"T{team},1,Mon," for team in range(count)], roster, floor, None


def free_week(rng):
    """Five teams may have any days, on scattered desks, and a few people were saved on every day."""
    floor, desks = draw_floor(rng, [(6, 4), (7, 4), (5, 5)])
    sizes = [rng.randint(2, 5) for _ in range(5)]
    teams = [f"T{team},{rng.randint(2, 3)},," for team in range(5)]
    roster = [f"P{team}-{n},T{team}," for team in range(5) for n in range(sizes[team])]
    days = [rng.sample(desks, 11) for _ in range(5)]
    saved = rng.choice([roster[-sizes[4] :], roster[-1:], rng.sample(roster, 3)])
    return teams, roster, floor, [row.split(",")[:2] + [day.pop() for day in days] for row in saved]


def shuffled_week(rng):
    """The slowest kind: any two teams fill most of the floor, and no saved desk is of much use."""
    floor, desks = draw_floor(rng, [(16, 1), (7, 4)])
    sizes = [rng.randint(3, 6) for _ in range(4)] + [1]
    teams = [f"T{team},{day_count},," for team, day_count in enumerate([3, 2, 2, 2, 3])]
    roster = [f"P{team}-{n},T{team}," for team in range(5) for n in range(sizes[team])]
    days = [rng.sample(desks, 11) for _ in range(5)]
    saved = rng.sample(roster, 11)
    return teams, roster, floor, [row.split(",")[:2] + [day.pop() for day in days] for row in saved]


def mixed_week(rng):
    """Five teams have overlaps, required days and needs, and perhaps a saved plan that's all wrong."""
    floor, desks = draw_floor(rng, [(12, 1), (4, 3), (7, 2), (5, 4)])
    floor += [f"{item}: {' '.join(rng.sample(desks, 2))}" for item in ITEMS]
    teams = [draw_team(rng, team) for team in range(5)]
    roster = [draw_person(rng, f"P{t}-{n}", t) for t in range(5) for n in range(rng.randint(1, 6))]
    days = [rng.sample(desks + [""] * 30, len(roster)) for _ in range(5)]
    kept = [row.split(",")[:2] + [day.pop() for day in days] for row in roster]
    return teams, roster, floor, rng.choice([kept, None])


def check(draw, seed):
    teams, roster, floor, kept = draw(random.Random(seed))
    folder, options = write_office(f"{draw.__name__}-{seed}", teams, roster, floor), []
    if kept:
        write_plan(folder / "plan.csv", kept)
        options = ["--keep", folder / "plan.csv"]

    start = os.times().children_user
    office, result = Office(folder), run(folder, seed, options)
    assert os.times().children_user - start < 5

    best = Model(office, kept or []).best_score()
    if best is None:
        assert result.returncode == 1, result
    else:
        score = score_of(Report(office, result, kept))
        assert score == best, (score, best)


# Few offices defeat a search that relies on luck, so the first three ranges begin at one that does.
ranges = [(full_day, 74, 60), (free_week, 44, 2), (shuffled_week, 44, 1), (mixed_week, 0, 20)]
for draw, first, count in ranges:
    check_seeds(partial(check, draw), range(first, first + count * number_given(1)), draw.__name__)
