#!/usr/bin/env python3
"""Cuts each team's part out of the long report, as the office manager did by hand, and compares it
with what --team prints. It tries the example's 200 people, and small offices that are drawn at
random. For a longer run, give it the number of offices."""
import random

from auditor import DAYS, Office, Report, key
from drawing import draw_offices, edit
from harness import check_seeds, example_lines, number_given, read_plan, run, write_office, write_plan


def cut(report, sections, team, kept):
    """Returns the sections of the short report, each as its lines."""
    row_of = {row[0]: row for row in report.rows}
    rows = [row_of[name] for name, theirs, _ in report.office.people if theirs == team]
    days = ", ".join(DAYS[d][:3] for d in sorted(report.days[team]))
    desks = [f"TEAM {rows[0][1]}: {days or 'no days'}"]
    for name, _, *cells in rows:
        week = ", ".join(f"{day[:3]} {desk}" for day, desk in zip(DAYS, cells) if desk)
        desks.append(f"{name}: {week or 'no days'}")
    short = [desks]

    missed = [line for line in sections[1][1:-1] if team in key(line.split(":")[0]).split(" and ")]
    if missed:
        hoped_count = sum(team in pair for pair in report.office.hoped)
        short.append([f"MISSED OVERLAPS: {len(missed)} of {hoped_count}"] + missed)

    splits = [line for line in sections[2][1:] if f": {team} sits in " in key(line)]
    if splits:
        short.append([f"SPLIT TEAMS: {len(splits)}"] + splits)

    if kept is not None:
        # Today's roster comes last, so it outranks the team that someone was saved in.
        team_of = {key(name): key(theirs) for name, theirs, *_ in kept + report.rows}
        changes = [line for line in sections[3][1:] if team_of[key(line.split(":")[0])] == team]
        short.append([f"CHANGES: {len(changes)}"] + changes)
    return short


def check_short_reports(folder, seed=1, kept=None):
    """Tries every team, and returns the kinds of section that they had."""
    options = []
    if kept is not None:
        write_plan(folder / "kept.csv", kept)
        options = ["--keep", folder / "kept.csv"]

    office, saved = Office(folder), folder / "saved.csv"
    result = run(folder, seed, options + ["--save", saved])
    report, whole_plan = Report(office, result, kept), saved.read_bytes()
    sections = [section.splitlines() for section in result.stdout.split("\n\n")]
    kinds = set()
    for team in office.day_counts:
        saved.unlink()
        result = run(folder, seed, options + ["--save", saved, "--team", team])
        short = cut(report, sections, team, kept)
        expected = "\n\n".join("\n".join(lines) for lines in short) + "\n"
        assert (result.returncode, result.stderr) == (0, ""), result
        assert result.stdout == expected, (result.stdout, expected)
        assert saved.read_bytes() == whole_plan, team
        kinds |= {lines[0].split(":")[0] for lines in short[1:] if len(lines) > 1}
    return kinds


def add_wall(path):
    """Walls off the first two columns of a floor, since an open one seldom splits a team."""
    rows = [line.split() for line in path.read_text().splitlines()]
    rows = [row if row[0].endswith(":") else row[:2] + ["."] + row[2:] for row in rows]
    path.write_text("".join(" ".join(row) + "\n" for row in rows))


def check_drawn(seed):
    rng = random.Random(seed)
    earlier, later = draw_offices(seed, rng)
    for folder in (earlier, later) if seed % 2 else ():
        add_wall(folder / "floor.txt")
    if 1 in (run(earlier, seed).returncode, run(later, seed).returncode):
        return set()
    kinds = check_short_reports(earlier, seed)
    return kinds | check_short_reports(later, seed, edit(rng, read_plan(earlier / "saved.csv")))


teams, roster, floor = example_lines()
first = write_office("example", teams, roster, floor)
assert check_short_reports(first) == {"MISSED OVERLAPS"}

# The first person on the roster leaves, and Legal gains one.
second = write_office("hire", teams, roster[1:] + ["New Hire,Legal,"], floor)
kinds = check_short_reports(second, seed=2, kept=read_plan(first / "saved.csv"))
assert kinds == {"MISSED OVERLAPS", "CHANGES"}

check_seeds(check_drawn, range(number_given(40)), kind_count=3)
