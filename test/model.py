"""A slow model of the best plan, which tries every week and every seating. The scripts beside this
one share it.

A plan's score is its lost days, missed overlaps, splits, moves and the sum of the squares of its
days' headcounts. Less is better, and the earlier parts matter most. That's the order under "Keeping
a plan" in README.md. With nothing saved, it comes to the one under "Which week it chooses".
"""
import itertools
import math
from functools import cache

from auditor import key


class Model:
    """Finds the best score for an office. `kept` is the rows of its saved plan."""

    def __init__(self, office, kept):
        self.office = office
        self.saved = {key(name): (key(team), list(map(key, desks))) for name, team, *desks in kept}
        self.people = [(key(name), team, needs) for name, team, needs in office.people]

    def saved_desk(self, name, day):
        return self.saved[name][1][day] if name in self.saved else ""

    def is_repeated(self, day, teams):
        present = [person for person in self.people if person[1] in teams]
        were_in = {(name, team) for name, (team, desks) in self.saved.items() if desks[day]}
        return were_in == {(name, team) for name, team, _ in present} and all(
            needs <= self.office.equipment[desk] if desk in self.office.equipment else False
            for name, _, needs in present
            for desk in [self.saved_desk(name, day)]
        )

    @cache
    def best_day(self, day, teams):
        """Returns its splits and moves, or None if it can't be seated."""
        if not self.is_repeated(day, teams):
            return self.best_seating(day, teams, frozenset(self.office.equipment))
        seats = [(team, self.saved_desk(name, day)) for name, team, _ in self.people]
        desks = [[desk for theirs, desk in seats if theirs == team] for team in teams]
        return sum(self.is_split(frozenset(ours)) for ours in desks), 0

    @cache
    def best_seating(self, day, teams, free):
        if not teams:
            return 0, 0
        if self.headcount(teams) > len(free):
            return None
        found = []
        for patch in map(frozenset, itertools.combinations(free, self.headcount(teams[:1]))):
            rest = self.best_seating(day, teams[1:], free - patch)
            moves = self.fewest_moves(day, teams[0], patch)
            if rest and moves < math.inf:
                found.append((rest[0] + self.is_split(patch), rest[1] + moves))
        return min(found, default=None)

    @cache
    def is_split(self, desks):
        return len(self.office.patches_of(desks)) > 1

    @cache
    def fewest_moves(self, day, team, desks):
        """Gives the desks to the first of the team's people in every way."""
        if not desks:
            return 0
        name, _, needs = [person for person in self.people if person[1] == team][len(desks) - 1]
        moves = (
            (self.saved_desk(name, day) not in ("", desk)) + self.fewest_moves(day, team, desks - {desk})
            for desk in desks
            if needs <= self.office.equipment[desk]
        )
        return min(moves, default=math.inf)

    @cache
    def lost_by(self, team, days):
        names = [name for name, theirs, _ in self.people if theirs == team]
        return sum(bool(self.saved_desk(name, d)) for name in names for d in range(5) if d not in days)

    @cache
    def headcount(self, teams):
        return sum(team in teams for _, team, _ in self.people)

    def best_score(self):
        office, best = self.office, None
        choices = [
            list(filter(office.required[team].issubset, itertools.combinations(range(5), count)))
            for team, count in office.day_counts.items()
        ]
        for chosen in itertools.product(*choices):
            week = dict(zip(office.day_counts, chosen))
            lost = sum(map(self.lost_by, week, chosen))
            missed = sum(set(week[a]).isdisjoint(week[b]) for a, b in office.hoped)
            if best and (lost, missed) > best[:2]:
                continue
            crowds = [tuple([t for t in week if d in week[t]]) for d in range(5)]
            days = list(map(self.best_day, range(5), crowds))
            if None not in days:
                squares = sum(self.headcount(crowd) ** 2 for crowd in crowds)
                score = (lost, missed, *map(sum, zip(*days)), squares)
                best = min(best or score, score)
        return best


def score_of(report):
    squares = sum(len(team_at) ** 2 for team_at in report.team_at)
    return report.lost, len(report.missed), len(report.splits), report.moves, squares
