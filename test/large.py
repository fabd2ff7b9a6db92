#!/usr/bin/env python3
# Runs each command on far more than a real club would have: 5,000 players with 40 spells each, all
# named on four lists. It then runs them again with those years spent in academies, and expects the
# same reports.
from program import run, run_plan, spell, write_dossier

PLAYERS = 5000
YEARS = range(2006, 2026)


# He spent twenty years at one club, but for each August in Lille, and has just joined us. In an
# academy those Augusts are registrations, since a loan needs a parent club.
def player(number, in_academy):
    club = ["Town", "City", "Porto", "Porto"][number % 4]
    years = [spell(club, f"{year}-07-01", f"{year + 1}-06-30") for year in YEARS]
    augusts = [spell("Lille", f"{year}-08-01", f"{year}-08-31") for year in YEARS]
    current = spell("Town", "2026-07-01")
    if in_academy:
        spells = {"academy": years, "registrations": augusts + [current]}
    else:
        spells = {"registrations": years + [current], "loans": augusts}
    return {"name": f"Player {number}", "born": "2000-03-10", **spells}


def competition(number, academy_counts):
    return {
        "name": f"Cup {number}",
        "limits": {"places": 6000, "reserved": 3500, "reserved_for_club_trained": 1500},
        "training": {
            "associations": ["England"],
            "from_age": 15,
            "to_age": 21,
            "window": "seasons",
            "days": 1095,
            "entire_seasons": {"count": 3, "from": "08-15", "to": "05-25"},
            "loans_count_for": "borrower",
            "academy_counts": academy_counts,
        },
        "list": [f"Player {each}" for each in range(PLAYERS)],
    }


# Returns what `check`, `signing` and `plan` print. The plan lends all who are club-trained.
def reports(in_academy):
    signing = {"name": "Signing", "born": "2000-03-10", "registrations": []}
    write_dossier(
        [player(number, in_academy) for number in range(PLAYERS)] + [signing],
        [competition(number, academy_counts=in_academy) for number in range(4)],
    )
    lent = [{"player": f"Player {number}", "move": "lend", "club": "Lille", "to": "2027-05-31"}
            for number in range(0, PLAYERS, 4)]
    return (
        run("check", exit_code=0),
        run("signing", "Signing", exit_code=1),
        run_plan(lent + [{"player": "Signing", "move": "sign"}], exit_code=1),
    )


checked, signed, planned = reports(in_academy=False)

assert checked.count("Places: 5000 of 6000 filled, and 0 free for anyone.") == 4
empty = "Must stay empty: 1000 (250 reserved for club-trained, 750 reserved for locally trained)."
assert checked.count(empty) == 4

assert signed.count("One of these must go: Player 2, Player 3, Player 6,") == 4
assert signed.count("Player ") == 4 * PLAYERS // 2

# Every open place is taken, so each who leaves one makes room for one who isn't locally trained.
assert planned.count("out on loan") == 4 * PLAYERS // 4
foreign = ", ".join(f"Player {number}" for number in range(PLAYERS) if number % 4 >= 2)
assert planned.endswith(
    "Plan: in breach\n  Fewest to leave: 1, such as Player 4999.\n"
    f"  Could be among them: {foreign}.\n"
)

assert reports(in_academy=True) == (checked, signed, planned)
