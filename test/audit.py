#!/usr/bin/env python3
"""Runs the built program on companies of 200 people and 120 desks, and checks what it prints
against the input files alone, as a careful office manager would."""
import csv
import os
import random
import re
import subprocess
from pathlib import Path

DAYS = ["Monday", "Tuesday", "Wednesday", "Thursday", "Friday"]
FILES = ["teams.csv", "roster.csv", "floor.txt"]


def items(cell):
    return [item.strip() for item in cell.split(";") if item.strip()]


def read_floor(text):
    grid, equipment = [], {}
    for line in text.splitlines():
        if ":" in line:
            item, desks = line.split(":")
            equipment[item] = desks.split()
        elif line and not line.startswith("#"):
            grid.append(line.split())

    neighbors = {cell: set() for row in grid for cell in row if cell not in (".", "~")}
    for line in grid + list(zip(*grid)):
        cells = [cell for cell in line if cell != "~"]
        for a, b in zip(cells, cells[1:]):
            if "." not in (a, b):
                neighbors[a].add(b)
                neighbors[b].add(a)
    return grid, neighbors, equipment


def patches_of(desks, neighbors):
    patches = set()
    for desk in desks:
        touching = {patch for patch in patches if patch & neighbors[desk]}
        patches = (patches - touching) | {frozenset({desk}).union(*touching)}
    return patches


def run(folder):
    command = [os.environ["PROGRAM"]] + [folder / name for name in FILES]
    return subprocess.run(command, stdout=subprocess.PIPE, text=True, check=True).stdout


def audit(folder):
    """Returns the numbers of missed overlaps and of splits."""
    teams = {row["team"]: row for row in csv.DictReader(open(folder / "teams.csv"))}
    people = list(csv.DictReader(open(folder / "roster.csv")))
    grid, neighbors, equipment = read_floor((folder / "floor.txt").read_text())
    assert (len(people), len(neighbors)) == (200, 120)

    sections = [section.splitlines() for section in run(folder).split("\n\n")]
    week, missed, splits, desk_map, *day_maps, seats = sections
    week = {row[0]: row for row in (re.split("  +", line) for line in week[2:-1])}
    days = {name: {d for d in range(5) if week[name][3 + d] == "in"} for name in teams}
    seats = [re.split("  +", line) for line in seats[2:]]
    assert sorted(row[0] for row in seats) == sorted(person["name"] for person in people)
    seats = {row[0]: row[2:7] for row in seats}
    assert [line.split() for line in desk_map[1:]] == grid

    for name, team in teams.items():
        assert len(days[name]) == int(team["days"]), name
        assert set(team["required"].split()) <= {DAYS[d][:3] for d in days[name]}, name

    hoped = {frozenset((a, b)) for a in teams for b in items(teams[a]["meets"])}
    apart = {pair for pair in hoped if not set.intersection(*(days[name] for name in pair))}
    assert missed[0] == f"MISSED OVERLAPS: {len(apart)} of {len(hoped)}"
    assert {frozenset(line.split(":")[0].split(" and ")) for line in missed[1:-1]} == apart

    actual_splits = {}
    for d, day in enumerate(DAYS):
        team_at = {}
        for person in people:
            desk = seats[person["name"]][d]
            assert (desk != "-") == (d in days[person["team"]]), (person, day)
            if desk != "-":
                assert desk in neighbors and desk not in team_at, (desk, day)
                assert all(desk in equipment[item] for item in items(person["needs"])), person
                team_at[desk] = person["team"]

        labels = {desk: "___" for desk in neighbors}
        labels.update({desk: week[team][1] for desk, team in team_at.items()})
        drawn = [line.split() for line in day_maps[d][1:]]
        if team_at:
            assert day_maps[d][0] == f"{day.upper()}: {len(team_at)} of 120 desks in use"
            assert drawn == [[labels.get(cell, cell) for cell in row] for row in grid], day
        else:
            assert day_maps[d] == [f"{day.upper()}: nobody is in"]

        for name in teams:
            patches = patches_of([desk for desk in team_at if team_at[desk] == name], neighbors)
            if len(patches) > 1:
                actual_splits[day, name] = patches

    reported_splits = {}
    for line in splits[1:]:
        day, name, patches = re.fullmatch(r"(\w+): (.+) sits in \d+ patches: (.+)", line).groups()
        reported_splits[day, name] = {frozenset(patch.split()) for patch in patches.split("|")}
    assert splits[0] == f"SPLIT TEAMS: {len(actual_splits)}"
    assert reported_splits == actual_splits
    return len(apart), len(actual_splits)


def company(name, sizes, day_counts, partner_count, walls=()):
    """Writes the files for a made-up company, whose floor has 8 rows of 15 desks."""
    rng = random.Random(name)
    teams, roster = ["team,days,required,meets"], ["name,team,needs"]
    for team, size in enumerate(sizes):
        required = DAYS[team % 5][:3] if team % 4 == 0 else ""
        others = [f"T{other}" for other in range(len(sizes)) if other != team]
        meets = ";".join(rng.sample(others, partner_count))
        teams.append(f"T{team},{day_counts[team % len(day_counts)]},{required},{meets}")
        for _ in range(size):
            needs = {0: "lamp", 11: "arm"}.get(len(roster) % 20, "")
            roster.append(f"P{len(roster)},T{team},{needs}")

    floor = [" ".join(f"d{15 * y + x}" + " ." * (x in walls) for x in range(15)) for y in range(8)]
    for item in ["lamp", "arm"]:
        floor.append(f"{item}: " + " ".join(f"d{desk}" for desk in rng.sample(range(120), 12)))

    folder = Path(name)
    folder.mkdir()
    for file, lines in zip(FILES, [teams, roster, floor]):
        (folder / file).write_text("\n".join(lines) + "\n")
    return folder


example = Path(__file__).resolve().parent.parent / "example"
assert audit(example) == (1, 0)
assert run(example) == run(example)

sizes = [22, 18, 14, 13, 7, 10, 11, 9, 24, 20, 12, 10, 5, 8, 6, 11]
assert audit(company("every-desk-every-day", sizes, [3], 2)) == (0, 0)
assert audit(company("pairs", [2] * 100, [2, 3], 1))[1] == 0

# These two can't have everything, so they show that the report owns up to it.
assert audit(company("everyone-meets", [20] * 10, [1, 2], 9))[0] > 0
assert audit(company("narrow-rooms", sizes, [2, 3], 2, walls=[1, 3, 5, 7, 9, 11, 13]))[1] > 0
