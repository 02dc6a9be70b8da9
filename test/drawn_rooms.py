#!/usr/bin/env python3
"""Keeps a saved plan for offices of walled rooms that are drawn at random. Their teams have changed
size, but each could have a room of its own, so none may be split. The moves are compared with every
seating. For a longer run, give it the number of offices."""
import itertools
import random
from collections import Counter
from functools import cache

from auditor import Office, Report
from harness import check_seeds, number_given, run, write_office, write_plan


def draw_floor(rng, room_count):
    """Returns the lines of a map, and the desks of each room. A room's last row may be short."""
    lines, rooms = [], []
    for room in range(room_count):
        desks, width = [f"r{room}-{n}" for n in range(rng.randint(1, 14))], rng.randint(2, 7)
        for at in range(0, len(desks), width):
            lines.append(" ".join((desks[at : at + width] + ["."] * 7)[:7]))
        lines.append("")
        rooms.append(desks)
    return lines, rooms


def draw_office(seed, room_count):
    """Returns its folder, and the rows of a plan from before some people left and others came."""
    rng = random.Random(seed)
    floor, rooms = draw_floor(rng, room_count)
    own_rooms = rng.sample(rooms, max(2, room_count - rng.choice([0, 0, 1])))
    sizes = [max(1, len(room) - rng.choice([0, 0, 0, 1, 2, 9])) for room in own_rooms]
    kept = [["Leaver", "T0", "gone1", "", "", "", ""]]  # So Monday is never just as it was saved.
    for team, size in enumerate(sizes):
        names = [f"P{team}-{n}" for n in range(size + rng.choice([0, 0, 1, 2]))]
        names = rng.sample(names, max(1, len(names) - rng.choice([0, 0, 1, 2, 4])))
        free = min(rooms, key=lambda room: abs(len(room) - len(names)) + 4 * rng.random())
        kept += [[name, f"T{team}", free.pop(0), "", "", "", ""] for name in names if free]

    teams = [f"T{team},1,Mon," for team in range(len(sizes))]
    roster = [f"P{team}-{n},T{team}," for team, size in enumerate(sizes) for n in range(size)]
    folder = write_office(f"office-{seed}", teams, roster, floor)
    write_plan(folder / "plan.csv", kept)
    return folder, kept


def fewest_moves(office, kept):
    """Tries every connected patch for every team."""
    desk_of = {name: desk for name, _, desk, *_ in kept}
    headcounts = Counter(team for _, team, _ in office.people)
    saved = {team: set() for team in headcounts}
    for name, team, _ in office.people:
        saved[team] |= {desk_of[name]} if name in desk_of else set()
    rooms = list(office.patches_of(office.neighbors))

    @cache
    def patches(room, size):
        if size == 1:
            return {frozenset({desk}) for desk in room}
        smaller = patches(room, size - 1)
        return {p | {other} for p in smaller for desk in p for other in office.neighbors[desk] - p}

    @cache
    def in_room(room, teams, taken=frozenset()):
        if not teams:
            return 0
        free = (patch for patch in patches(room, headcounts[teams[0]]) if not patch & taken)
        moves = (len(saved[teams[0]] - p) + in_room(room, teams[1:], taken | p) for p in free)
        return min(moves, default=float("inf"))

    @cache
    def from_room(at, teams):
        if at == len(rooms):
            return float("inf") if teams else 0
        return min(
            in_room(rooms[at], here) + from_room(at + 1, tuple(t for t in teams if t not in here))
            for count in range(len(teams) + 1)
            for here in itertools.combinations(teams, count)
            if sum(map(headcounts.get, here)) <= len(rooms[at])
        )

    return from_room(0, tuple(headcounts))


def check(seed):
    room_count = [2, 3, 4, 4, 5, 6, 10, 30][seed % 8]
    folder, kept = draw_office(seed, room_count)
    office = Office(folder)
    report = Report(office, run(folder, seed, ["--keep", folder / "plan.csv"]), kept)
    assert not report.splits, report.splits
    if room_count <= 10:  # With more, there are too many seatings to try.
        assert report.moves == fewest_moves(office, kept), (report.moves, fewest_moves(office, kept))


check_seeds(check, range(number_given(64)))
