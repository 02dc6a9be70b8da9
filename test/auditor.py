"""Checks what the built program prints against the input files alone, as a careful office manager
would. The scripts beside this one share it."""
import csv
import re

from harness import FILES

DAYS = ["Monday", "Tuesday", "Wednesday", "Thursday", "Friday"]
IS_BEST = "No other week misses fewer."
MAY_NOT_BE_BEST = "There were too many weeks to try them all, so another --seed might miss fewer."
SAVED_FIRST = "Saved days came first, so a run without --keep might miss fewer."


def key(name):
    return " ".join(name.lower().split())


def items(cell):
    return {key(item) for item in cell.split(";") if item.strip()}


class Office:
    """What the three files say. Teams and equipment are known by their keys."""

    def __init__(self, folder):
        teams, roster, floor = ((folder / name).read_text("utf-8").splitlines() for name in FILES)
        self.day_counts, self.required, self.hoped = {}, {}, set()
        for row in csv.DictReader(teams):
            team = key(row["team"])
            self.required[team] = {d for d in range(5) if key(DAYS[d][:3]) in key(row["required"])}
            self.day_counts[team] = int(row["days"] or len(self.required[team]))
            self.hoped |= {frozenset((team, other)) for other in items(row["meets"])}

        self.people = [
            (row["name"], key(row["team"]), items(row["needs"])) for row in csv.DictReader(roster)
        ]
        self.read_floor(floor)

    def read_floor(self, lines):
        self.grid, equipped, last_row_line = [], [], None
        for number, line in enumerate(lines):
            if "#" in line:
                assert line.lstrip().startswith("#"), line
            elif ":" in line:
                item, desks = line.split(":")
                equipped += [(key(item), key(desk)) for desk in desks.split()]
            elif line.strip():
                if self.grid and number != last_row_line + 1:
                    self.grid.append(["."] * len(self.grid[0]))
                self.grid.append(line.split())
                last_row_line = number

        desks = [cell for row in self.grid for cell in row if cell not in (".", "~")]
        self.equipment = {desk: {item for item, at in equipped if at == key(desk)} for desk in desks}
        self.neighbors = {desk: set() for desk in desks}
        for line in self.grid + list(zip(*self.grid)):
            cells = [cell for cell in line if cell != "~"]
            for a, b in zip(cells, cells[1:]):
                if "." not in (a, b):
                    self.neighbors[a].add(b)
                    self.neighbors[b].add(a)

    def patches_of(self, desks):
        patches = set()
        for desk in desks:
            touching = {patch for patch in patches if patch & self.neighbors[desk]}
            patches = (patches - touching) | {frozenset({desk}).union(*touching)}
        return patches


class Report:
    """Audits a run that should have printed a plan. Afterwards, `missed` has the reason for each
    missed overlap, `closing_line` is the line below those, and `splits` has each split's patches.
    `rows` is the plan as it would be saved, and `kept` is the rows of a plan that the run kept."""

    def __init__(self, office, result, kept=None):
        assert (result.returncode, result.stderr) == (0, ""), result
        self.office, self.lost, self.moves = office, 0, 0
        sections = [section.splitlines() for section in result.stdout.split("\n\n")]
        changes = sections.pop(3) if kept is not None else None
        week, missed, splits, desk_map, *day_maps, seats = sections
        assert [line.split() for line in desk_map[1:]] == office.grid
        self.check_week(table(week[2:-1]))
        self.check_overlaps(missed, [SAVED_FIRST] if changes else [IS_BEST, MAY_NOT_BE_BEST])
        self.check_seats(table(seats[2:]))
        assert week[-1].split()[3:] == [str(len(team_at)) for team_at in self.team_at]
        self.check_maps(day_maps)
        self.check_splits(splits)
        if changes:
            self.check_changes(changes, kept)

    def check_week(self, rows):
        office = self.office
        assert [key(row[0]) for row in rows] == list(office.day_counts)
        self.days, self.tags = {}, {}
        for name, tag, headcount, *cells in rows:
            team = key(name)
            self.tags[team] = tag
            self.days[team] = {d for d in range(5) if cells[d] == "in"}
            assert len(self.days[team]) == office.day_counts[team], name
            assert office.required[team] <= self.days[team], name
            assert int(headcount) == sum(theirs == team for _, theirs, _ in office.people), name
        assert len(set(self.tags.values())) == len(rows)

    def check_overlaps(self, lines, closing_lines):
        hoped = self.office.hoped
        apart = {pair for pair in hoped if not set.intersection(*(self.days[t] for t in pair))}
        assert lines[0] == f"MISSED OVERLAPS: {len(apart)} of {len(hoped)}"
        assert len(lines) == (len(apart) + 2 if apart else 1)
        rows = (line.split(": ") for line in lines[1:-1])
        self.missed = {frozenset(key(pair).split(" and ")): reason for pair, reason in rows}
        assert set(self.missed) == apart
        self.closing_line = lines[-1] if apart else None
        assert self.closing_line in (None, *closing_lines)

    def check_seats(self, rows):
        office = self.office
        assert sorted(row[0] for row in rows) == sorted(name for name, _, _ in office.people)
        self.rows = [row[:2] + ["" if desk == "-" else desk for desk in row[2:7]] for row in rows]
        row_of = {row[0]: row for row in rows}
        self.team_at = [{} for _ in DAYS]
        for name, team, needs in office.people:
            row = row_of[name]
            assert key(row[1]) == team and items("".join(row[7:])) == needs, name
            for d, desk in enumerate(row[2:7]):
                assert (desk != "-") == (d in self.days[team]), (name, DAYS[d])
                if desk != "-":
                    assert desk not in self.team_at[d], (desk, DAYS[d])
                    assert needs <= office.equipment[desk], (name, DAYS[d])
                    self.team_at[d][desk] = team

    def check_maps(self, day_maps):
        desks = self.office.neighbors
        total = "1 desk" if len(desks) == 1 else f"{len(desks)} desks"
        assert len(day_maps) == 5
        for day, team_at, lines in zip(DAYS, self.team_at, day_maps):
            if not team_at:
                assert lines == [f"{day.upper()}: nobody is in"]
                continue

            labels = {desk: self.tags[team_at[desk]] if desk in team_at else "___" for desk in desks}
            expected = [[labels.get(cell, cell) for cell in row] for row in self.office.grid]
            assert lines[0] == f"{day.upper()}: {len(team_at)} of {total} in use"
            assert [line.split() for line in lines[1:]] == expected, day

    def check_splits(self, lines):
        self.splits = {}
        for day, team_at in zip(DAYS, self.team_at):
            for team in self.days:
                patches = self.office.patches_of(desk for desk in team_at if team_at[desk] == team)
                if len(patches) > 1:
                    self.splits[day, team] = patches

        reported = {}
        for line in lines[1:]:
            pattern = r"(\w+): (.+) sits in (\d+) patches: (.+)"
            day, name, count, patches = re.fullmatch(pattern, line).groups()
            reported[day, key(name)] = {frozenset(patch.split()) for patch in patches.split("|")}
            assert int(count) == len(reported[day, key(name)]), line
        assert lines[0] == f"SPLIT TEAMS: {len(self.splits)}"
        assert reported == self.splits and len(lines) == len(reported) + 1

    def check_changes(self, lines, kept):
        """Also counts the `lost` days and the `moves`."""
        saved = {key(name): desks for name, _, *desks in kept}
        expected = []
        for name, _, *desks in self.rows:
            if key(name) not in saved:
                expected.append(f"{name}: new")
                continue

            shifts = []
            for day, before, after in zip(DAYS, saved[key(name)], desks):
                if key(before) != key(after):
                    shifts.append(f"{day[:3]} {before or 'home'} to {after or 'home'}")
                    self.lost += not after
                    self.moves += bool(before and after)
            if shifts:
                expected.append(f"{name}: {', '.join(shifts)}")

        roster = {key(row[0]) for row in self.rows}
        expected += [f"{name}: left" for name, *_ in kept if key(name) not in roster]
        assert lines == [f"CHANGES: {len(expected)}"] + expected, (lines, expected)


def table(lines):
    return [re.split("  +", line.rstrip()) for line in lines]
