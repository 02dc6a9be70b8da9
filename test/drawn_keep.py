#!/usr/bin/env python3
"""Saves a plan for a small office that's drawn at random, lets the office and the file drift apart,
and keeps the file. It audits each report, and compares it with every week and every seating. For a
longer run, give it the number of offices."""
import itertools
import math
import random
import sys
from collections import Counter
from functools import cache

from auditor import DAYS, Office, Report, key, read_plan, run, write_office, write_plan


def draw_team(rng, team):
    day_count = rng.choice([0, 1, 1, 1, 1, 2, 2, 2, 3, 4])
    required = " ".join(rng.sample(DAYS, min(day_count, rng.choice([0, 0, 1]))))
    meets = ";".join(f"T{other}" for other in range(team) if rng.random() < 0.4)
    return f"T{team},{day_count},{required},{meets}"


def draw_person(rng, name, team):
    return f"{name},T{team},{rng.choice(['lamp', 'arm'] + [''] * 10)}"


def draw_floor(rng, width, height):
    rows = [[f"d{y}{x}" if rng.random() < 0.85 else "." for x in range(width)] for y in range(height)]
    rows[0][0] = "d00"
    desks = [cell for row in rows for cell in row if cell != "."]
    equipped = [f"{item}: {rng.choice(desks)} {rng.choice(desks)}" for item in ["lamp", "arm"]]
    return [" ".join(row) for row in rows] + equipped


def draw_offices(seed, rng):
    """Returns the folders of an office, and of the same one some time later."""
    count, shape = rng.randint(2, 5), rng.choice([(5, 1), (7, 1), (3, 2), (4, 2), (3, 3)])
    teams = [draw_team(rng, team) for team in range(count)]
    founders = [draw_person(rng, f"Founder {team}", team) for team in range(count)]
    others = [draw_person(rng, f"P{n}", rng.randrange(count)) for n in range(rng.randint(1, 7))]
    floor = draw_floor(rng, *shape)
    earlier = write_office(f"earlier-{seed}", teams, founders + others, floor)

    teams = [draw_team(rng, at) if rng.random() < 0.2 else row for at, row in enumerate(teams)]
    others = [row for row in others if rng.random() < 0.9]
    for at, row in enumerate(others):
        if rng.random() < 0.15:
            others[at] = draw_person(rng, row.split(",")[0], rng.randrange(count))
    others += [draw_person(rng, f"Hire {n}", rng.randrange(count)) for n in range(rng.randint(0, 2))]
    if rng.random() < 0.25:
        floor = draw_floor(rng, *shape)
    return earlier, write_office(f"later-{seed}", teams, others + founders, floor)


def edit(rng, rows):
    """Makes the kinds of change that a manager might, and a few that none would."""
    if rng.random() < 0.3:
        team = rng.choice(rows)[1]
        rows = [row for row in rows if row[1] != team]
    if rng.random() < 0.1:
        rows = rows[: rng.randint(0, 2)]
    for _ in range(rng.choice([0, 0, 1, 3, 10]) if rows else 0):
        a, b, day = rng.choice(rows), rng.choice(rows), rng.randint(2, 6)
        if a[1] == b[1] or a[day] and b[day] or rng.random() < 0.3:
            a[day], b[day] = b[day], a[day]
    rng.shuffle(rows)
    return [[rng.choice([cell, cell.upper()]) for cell in row] for row in rows]


class Model:
    """The ticket's order, over every week and seating."""

    def __init__(self, office, kept):
        self.office = office
        self.saved = {key(name): (key(team), list(map(key, desks))) for name, team, *desks in kept}
        self.people = [(key(name), team, needs) for name, team, needs in office.people]

    def saved_desk(self, name, day):
        return self.saved[name][1][day] if name in self.saved else ""

    def is_repeated(self, day, teams):
        present = [person for person in self.people if person[1] in teams]
        were_in = {(name, team) for name, (team, desks) in self.saved.items() if desks[day]}
        return were_in == {(name, team) for name, team, _ in present} and all(
            needs <= self.office.equipment[desk] if desk in self.office.equipment else False
            for name, _, needs in present
            for desk in [self.saved_desk(name, day)]
        )

    @cache
    def best_day(self, day, teams):
        """Returns its splits and moves, or None if it can't be seated."""
        if not self.is_repeated(day, teams):
            return self.best_seating(day, teams, frozenset(self.office.equipment))
        seats = [(team, self.saved_desk(name, day)) for name, team, _ in self.people]
        desks = [[desk for theirs, desk in seats if theirs == team] for team in teams]
        return sum(self.is_split(frozenset(ours)) for ours in desks), 0

    @cache
    def best_seating(self, day, teams, free):
        if not teams:
            return 0, 0
        if self.headcount(teams) > len(free):
            return None
        found = []
        for patch in map(frozenset, itertools.combinations(free, self.headcount(teams[:1]))):
            rest = self.best_seating(day, teams[1:], free - patch)
            moves = self.fewest_moves(day, teams[0], patch)
            if rest and moves < math.inf:
                found.append((rest[0] + self.is_split(patch), rest[1] + moves))
        return min(found, default=None)

    @cache
    def is_split(self, desks):
        return len(self.office.patches_of(desks)) > 1

    @cache
    def fewest_moves(self, day, team, desks):
        """Gives the desks to the first of the team's people in every way."""
        if not desks:
            return 0
        name, _, needs = [person for person in self.people if person[1] == team][len(desks) - 1]
        moves = (
            (self.saved_desk(name, day) not in ("", desk)) + self.fewest_moves(day, team, desks - {desk})
            for desk in desks
            if needs <= self.office.equipment[desk]
        )
        return min(moves, default=math.inf)

    @cache
    def lost_by(self, team, days):
        names = [name for name, theirs, _ in self.people if theirs == team]
        return sum(bool(self.saved_desk(name, d)) for name in names for d in range(5) if d not in days)

    @cache
    def headcount(self, teams):
        return sum(team in teams for _, team, _ in self.people)

    def best_score(self):
        office, best = self.office, None
        choices = [
            list(filter(office.required[team].issubset, itertools.combinations(range(5), count)))
            for team, count in office.day_counts.items()
        ]
        for chosen in itertools.product(*choices):
            week = dict(zip(office.day_counts, chosen))
            lost = sum(map(self.lost_by, week, chosen))
            missed = sum(set(week[a]).isdisjoint(week[b]) for a, b in office.hoped)
            if best and (lost, missed) > best[:2]:
                continue
            crowds = [tuple([t for t in week if d in week[t]]) for d in range(5)]
            days = list(map(self.best_day, range(5), crowds))
            if None not in days:
                squares = sum(self.headcount(crowd) ** 2 for crowd in crowds)
                score = (lost, missed, *map(sum, zip(*days)), squares)
                best = min(best or score, score)
        return best


def score_of(report):
    squares = sum(len(team_at) ** 2 for team_at in report.team_at)
    return report.lost, len(report.missed), len(report.splits), report.moves, squares


def check(seed):
    """Returns the kinds of case that this office was."""
    rng = random.Random(seed)
    earlier, later = draw_offices(seed, rng)
    plan = earlier / "plan.csv"
    result = run(earlier, seed, ["--save", plan])
    if result.returncode == 1:
        return set()

    rows = read_plan(plan)
    assert rows == Report(Office(earlier), result).rows
    assert Report(Office(earlier), run(earlier, seed + 1, ["--keep", plan]), rows).rows == rows

    kept = edit(rng, rows)
    write_plan(plan, kept)
    office, result = Office(later), run(later, seed, ["--keep", plan, "--save", plan])
    model = Model(office, kept)
    best = model.best_score()
    if best is None:
        assert (result.returncode, result.stderr) == (1, run(later, seed).stderr), result
        assert read_plan(plan) == kept
        return {"no plan"}

    report = Report(office, result, kept)
    assert read_plan(plan) == report.rows
    score = score_of(report)
    assert score == best, (score, best)

    kinds = {kind for kind, count in zip(["lost", "missed", "split", "moves"], score) if count}
    for d, day in enumerate(DAYS):
        if model.is_repeated(d, set(report.team_at[d].values())):
            assert all(row[2 + d] == model.saved_desk(key(row[0]), d) for row in report.rows)
            kinds |= {"saved split" for split_day, _ in report.splits if split_day == day}
    return kinds


if __name__ == "__main__":
    seen = Counter()
    for seed in range(int(sys.argv[1]) if len(sys.argv) > 1 else 220):
        try:
            seen.update(check(seed))
        except Exception as error:
            error.add_note(f"in earlier-{seed} and later-{seed}")
            raise

    # Drawing that came up with only easy offices would pass, and show nothing.
    assert len(seen) == 6 and min(seen.values()) >= 5, seen
