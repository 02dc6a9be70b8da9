#!/usr/bin/env python3
"""Saves a plan for a small office that's drawn at random, lets the office and the file drift apart,
and keeps the file. It audits each report, and compares it with every week and every seating. For a
longer run, give it the number of offices."""
import random

from auditor import DAYS, Office, Report, key
from drawing import draw_offices, edit
from harness import check_seeds, number_given, read_plan, run, write_plan
from model import Model, score_of


def check(seed):
    """Returns the kinds of case that this office was."""
    rng = random.Random(seed)
    earlier, later = draw_offices(seed, rng)
    plan = earlier / "plan.csv"
    result = run(earlier, seed, ["--save", plan])
    if result.returncode == 1:
        return set()

    rows = read_plan(plan)
    assert rows == Report(Office(earlier), result).rows
    assert Report(Office(earlier), run(earlier, seed + 1, ["--keep", plan]), rows).rows == rows

    kept = edit(rng, rows)
    write_plan(plan, kept)
    office, result = Office(later), run(later, seed, ["--keep", plan, "--save", plan])
    model = Model(office, kept)
    best = model.best_score()
    if best is None:
        assert (result.returncode, result.stderr) == (1, run(later, seed).stderr), result
        assert read_plan(plan) == kept
        return {"no plan"}

    report = Report(office, result, kept)
    assert read_plan(plan) == report.rows
    score = score_of(report)
    assert score == best, (score, best)

    kinds = {kind for kind, count in zip(["lost", "missed", "split", "moves"], score) if count}
    for d, day in enumerate(DAYS):
        if model.is_repeated(d, set(report.team_at[d].values())):
            assert all(row[2 + d] == model.saved_desk(key(row[0]), d) for row in report.rows)
            kinds |= {"saved split" for split_day, _ in report.splits if split_day == day}
    return kinds


check_seeds(check, range(number_given(220)), kind_count=6)
