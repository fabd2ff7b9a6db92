#!/usr/bin/env python3
# Runs `plan` in the built program, $PROGRAM, where ten must leave and few sets of ten will do. Each
# player counts toward about as many limits as any other, so there's no obvious choice.
import itertools
import random

from program import run_plan, spell, write_dossier

# A player's level on a list is how many of its three limits he counts toward: 0 if it doesn't name
# him, 1 if he's club-trained, 2 if he's association-trained, and 3 otherwise.
LEVELS = list(itertools.product(range(4), repeat=4))


# Each competition's window is a different year of his life, so his labels are independent.
def player(number, levels):
    spells = [
        spell(["Porto", "Town", "City", "Porto"][level], f"{year}-01-01", f"{year}-12-31")
        for year, level in enumerate(levels, 2015)
    ]
    registrations = spells + [spell("Town", "2020-01-01")]
    return {"name": f"P{number}", "born": "2000-01-01", "registrations": registrations}


def write_squad(squad, excess):
    competitions = []
    for cup in range(4):
        most = [sum(each[cup] > limit for each in squad) - excess[cup][limit] for limit in range(3)]
        most = list(itertools.accumulate(most, min))
        competitions.append({
            "name": f"Cup {cup}",
            "limits": {
                "places": most[0],
                "reserved_for_club_trained": most[0] - most[1],
                "reserved": most[0] - most[2],
            },
            "training": {
                "associations": ["England"],
                "from_age": 15 + cup,
                "to_age": 16 + cup,
                "window": "birthdays",
                "days": 300,
                "loans_count_for": "parent",
            },
            "list": [f"P{number}" for number, each in enumerate(squad) if each[cup] > 0],
        })
    write_dossier([player(number, levels) for number, levels in enumerate(squad)], competitions)


# The excess is just what ten of them count toward. Nobody counts toward more than they do, so no
# fewer would be enough.
def try_squad(size, total, seed, seconds):
    draw = random.Random(seed)
    squad = draw.choices([each for each in LEVELS if sum(each) == total], k=size)
    ten = draw.sample(range(size), 10)
    excess = [[sum(squad[at][cup] > limit for at in ten) for limit in range(3)] for cup in range(4)]
    write_squad(squad, excess)

    fewest, among = run_plan([], exit_code=1, seconds=seconds).splitlines()[-2:]
    assert fewest.startswith("  Fewest to leave: 10, such as "), fewest
    leavers = fewest.split("such as ")[1].rstrip(".").split(", ")
    could_leave = among.split(": ")[1].rstrip(".").split(", ")
    assert set(leavers + [f"P{at}" for at in ten]) <= set(could_leave), among

    releases = [{"player": name, "move": "release"} for name in leavers]
    run_plan(releases, exit_code=0, seconds=seconds)


for seed in range(20):
    try_squad(size=60, total=4 + seed % 5, seed=seed, seconds=1)
try_squad(size=5000, total=6, seed=0, seconds=60)
