#!/usr/bin/env python3
# Runs each command of the built program, $PROGRAM, on academy attendance registers, which have a
# spell for each day attended.
import random
from datetime import date, timedelta

from program import AS_OF, run, run_plan, spell, write_dossier

# A command should take a few seconds at most. This leaves room for a slow and busy machine.
SECONDS = 15


# Returns what `check` prints. The plan lends every boy.
def run_all(boys, academy_counts):
    training = {
        "associations": ["England"],
        "to_age": 21,
        "window": "seasons",
        "days": 1095,
        "entire_seasons": {"count": 3, "from": "08-15", "to": "05-25"},
        "loans_count_for": "borrower",
        "academy_counts": academy_counts,
    }
    exemption = {"born_from": "2005-01-01", "unbroken_days_at_club": 730}
    cup = {"limits": {"places": 25}, "training": training, "exemptions": [exemption], "list": []}
    names = [f"P{number}" for number in range(len(boys))]
    write_dossier(
        [{"name": name, **boy} for name, boy in zip(names, boys)],
        [{"name": f"Cup {number}", **cup} for number in range(4)],
    )

    lend = {"move": "lend", "club": "Porto", "to": "2026-12-31"}
    run("signing", "P0", exit_code=0, seconds=SECONDS)
    run_plan([{"player": name, **lend} for name in names], exit_code=0, seconds=SECONDS)
    return run("check", exit_code=0, seconds=SECONDS)


# Each row's days at the club, and at local clubs.
def days_in(report):
    rows = [line.replace(",", "").split() for line in report.splitlines() if " days" in line]
    return [[int(row[at - 1]) for at, word in enumerate(row) if word == "days"] for row in rows]


# A hundred boys came three days a week for nine years, to one academy or to two in turn.
days = [date(2017, 9, 1) + timedelta(number) for number in range(9 * 365)]
days = [day for day in days if day.weekday() in (1, 3, 5) and day.month not in (6, 7)]
assert len(days) == 1173

for clubs, counted in [
    (["Town"], [1173, 1173]),
    (["Town", "City"], [587, 1173]),
    (["Town", "Porto"], [587, 587]),
]:
    boy = {
        "born": "2008-09-01",
        "registrations": [spell("Town", AS_OF)],
        "academy": [spell(clubs[at % len(clubs)], day, day) for at, day in enumerate(days)],
    }
    assert days_in(run_all([boy] * 100, academy_counts=False)) == [[0, 0]] * 400
    assert days_in(run_all([boy] * 100, academy_counts=True)) == [counted] * 400


# A boy who's somewhere on nearly every day of his first 22 years, and his days at the club and at
# local clubs. His spells are in no order, and some are repeated. On each day, there's this chance
# that he's registered, and then he may be on loan.
def drawn_boy(rng, chance):
    born, as_of = date(2008, 9, 1), date.fromisoformat(AS_OF)
    boy = {"born": str(born), "registrations": [], "loans": [], "academy": []}
    credited = []
    for day in (born + timedelta(number) for number in range(22 * 365)):
        [club] = rng.choices(["Town", "City", "Porto"], [1, 1, 20])
        boy["academy"] += [spell(club, day, day)] * rng.choice([1, 1, 2])
        if day >= as_of:
            continue

        if rng.random() < chance:
            parent, club = rng.choices(["Town", "City", "Porto"], [1, 1, 20], k=2)
            boy["registrations"].append(spell(parent, day, day))
            boy["loans"] += [spell(club, day, day)] * (club != parent)

        credited.append(club)

    boy["registrations"].append(spell("Town", as_of))
    for spells in boy["registrations"], boy["loans"], boy["academy"]:
        rng.shuffle(spells)

    return boy, [credited.count("Town"), len(credited) - credited.count("Porto")]


# Ten such boys have about as many spells as that hundred, and get the same time. If counting days
# grew with the square of a boy's spells, they'd take far longer.
rng = random.Random(1)
boys, counted = zip(*(drawn_boy(rng, chance) for chance in [0.002] * 7 + [0.5] * 3))
run_all(boys, academy_counts=False)
assert days_in(run_all(boys, academy_counts=True)) == list(counted) * 4
