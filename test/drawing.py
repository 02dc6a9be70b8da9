"""Draws small offices at random, and the ways in which they and their saved plans drift. The scripts
beside this one share it."""
from auditor import DAYS
from harness import write_office


def draw_team(rng, team):
    day_count = rng.choice([0, 1, 1, 1, 1, 2, 2, 2, 3, 4])
    required = " ".join(rng.sample(DAYS, min(day_count, rng.choice([0, 0, 1]))))
    meets = ";".join(f"T{other}" for other in range(team) if rng.random() < 0.4)
    return f"T{team},{day_count},{required},{meets}"


def draw_person(rng, name, team):
    return f"{name},T{team},{rng.choice(['lamp', 'arm'] + [''] * 10)}"


def draw_floor(rng, width, height):
    rows = [[f"d{y}{x}" if rng.random() < 0.85 else "." for x in range(width)] for y in range(height)]
    rows[0][0] = "d00"
    desks = [cell for row in rows for cell in row if cell != "."]
    equipped = [f"{item}: {rng.choice(desks)} {rng.choice(desks)}" for item in ["lamp", "arm"]]
    return [" ".join(row) for row in rows] + equipped


def draw_offices(seed, rng):
    """Returns the folders of an office, and of the same one some time later."""
    count, shape = rng.randint(2, 5), rng.choice([(5, 1), (7, 1), (3, 2), (4, 2), (3, 3)])
    teams = [draw_team(rng, team) for team in range(count)]
    founders = [draw_person(rng, f"Founder {team}", team) for team in range(count)]
    others = [draw_person(rng, f"P{n}", rng.randrange(count)) for n in range(rng.randint(1, 7))]
    floor = draw_floor(rng, *shape)
    earlier = write_office(f"office-{seed}-earlier", teams, founders + others, floor)

    teams = [draw_team(rng, at) if rng.random() < 0.2 else row for at, row in enumerate(teams)]
    others = [row for row in others if rng.random() < 0.9]
    for at, row in enumerate(others):
        if rng.random() < 0.15:
            others[at] = draw_person(rng, row.split(",")[0], rng.randrange(count))
    others += [draw_person(rng, f"Hire {n}", rng.randrange(count)) for n in range(rng.randint(0, 2))]
    if rng.random() < 0.25:
        floor = draw_floor(rng, *shape)
    return earlier, write_office(f"office-{seed}-later", teams, others + founders, floor)


def edit(rng, rows):
    """Makes the kinds of change that a manager might, and a few that none would."""
    if rng.random() < 0.3:
        team = rng.choice(rows)[1]
        rows = [row for row in rows if row[1] != team]
    if rng.random() < 0.1:
        rows = rows[: rng.randint(0, 2)]
    for _ in range(rng.choice([0, 0, 1, 3, 10]) if rows else 0):
        a, b, day = rng.choice(rows), rng.choice(rows), rng.randint(2, 6)
        if a[1] == b[1] or a[day] and b[day] or rng.random() < 0.3:
            a[day], b[day] = b[day], a[day]
    rng.shuffle(rows)
    return [[rng.choice([cell, cell.upper()]) for cell in row] for row in rows]
