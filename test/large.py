#!/usr/bin/env python3
# Runs the built program, $PROGRAM, on far more than a real club would have: 5,000 players with 40
# spells each, all named on four lists.
import json
import os
import subprocess

PLAYERS = 5000


def player(number):
    club = ["Town", "City", "Porto", "Porto"][number % 4]
    years = range(2006, 2026)
    registrations = [{"club": club, "from": f"{y}-07-01", "to": f"{y + 1}-06-30"} for y in years]
    return {
        "name": f"Player {number}",
        "born": "2000-03-10",
        "registrations": registrations + [{"club": "Town", "from": "2026-07-01"}],
        "loans": [{"club": "Lille", "from": f"{y}-08-01", "to": f"{y}-08-31"} for y in years],
    }


def competition(number):
    return {
        "name": f"Cup {number}",
        "limits": {"places": 6000, "reserved": 3500, "reserved_for_club_trained": 1500},
        "training": {
            "associations": ["England"],
            "from_age": 15,
            "to_age": 21,
            "window": "seasons",
            "days": 1095,
            "entire_seasons": {"count": 3, "from": "08-15", "to": "05-25"},
            "loans_count_for": "borrower",
        },
        "list": [f"Player {each}" for each in range(PLAYERS)],
    }


def run(*arguments):
    command = [os.environ["PROGRAM"], *arguments]
    return subprocess.run(command, capture_output=True, text=True, timeout=120)


with open("large.json", "w") as file:
    signing = {"name": "Signing", "born": "2000-03-10", "registrations": []}
    json.dump({
        "club": "Town",
        "as_of": "2026-09-01",
        "associations": {"England": ["Town", "City"], "Abroad": ["Porto", "Lille"]},
        "players": [player(number) for number in range(PLAYERS)] + [signing],
        "competitions": [competition(number) for number in range(4)],
    }, file)

checked = run("check", "large.json")
assert checked.returncode == 0, checked.stderr
assert checked.stdout.count("Places: 5000 of 6000 filled, and 0 free for anyone.") == 4
empty = "Must stay empty: 1000 (250 reserved for club-trained, 750 reserved for locally trained)."
assert checked.stdout.count(empty) == 4

signed = run("signing", "large.json", "Signing")
assert signed.returncode == 1, signed.stderr
assert signed.stdout.count("One of these must go: Player 2, Player 3, Player 6,") == 4
assert signed.stdout.count("Player ") == 4 * PLAYERS // 2

# Every open place is taken, so each who leaves one makes room for one who isn't locally trained.
with open("plan.json", "w") as file:
    lent = [{"player": f"Player {number}", "move": "lend", "club": "Lille", "to": "2027-05-31"}
            for number in range(0, PLAYERS, 4)]
    json.dump({"moves": lent + [{"player": "Signing", "move": "sign"}]}, file)

planned = run("plan", "large.json", "plan.json")
assert planned.returncode == 1, planned.stderr
assert planned.stdout.count("out on loan") == 4 * PLAYERS // 4
foreign = ", ".join(f"Player {number}" for number in range(PLAYERS) if number % 4 >= 2)
assert planned.stdout.endswith(
    "Plan: in breach\n  Fewest to leave: 1, such as Player 4999.\n"
    f"  Could be among them: {foreign}.\n"
)

# The same days are credited if his years at each club were in its academy, and he was registered
# with Lille each August.
with open("large.json") as file:
    dossier = json.load(file)

for each in dossier["players"][:PLAYERS]:
    *each["academy"], current = each["registrations"]
    each["registrations"] = each.pop("loans") + [current]

for each in dossier["competitions"]:
    each["training"]["academy_counts"] = True

with open("academy.json", "w") as file:
    json.dump(dossier, file)

assert run("check", "academy.json").stdout == checked.stdout
assert run("signing", "academy.json", "Signing").stdout == signed.stdout
assert run("plan", "academy.json", "plan.json").stdout == planned.stdout
