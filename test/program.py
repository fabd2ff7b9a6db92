# What the Python scripts here share: writing a dossier, and running the built program, $PROGRAM.
import json
import os
import subprocess

AS_OF = "2026-09-01"


# With no last date, it's a registration that has no end.
def spell(club, first, last=None):
    return {"club": club, "from": str(first)} | ({"to": str(last)} if last else {})


def write(name, value):
    with open(name, "w") as file:
        json.dump(value, file)


# We're Town, and City is the only other club in England.
def write_dossier(players, competitions):
    write("dossier.json", {
        "club": "Town",
        "as_of": AS_OF,
        "associations": {"England": ["Town", "City"], "Abroad": ["Porto", "Lille"]},
        "players": players,
        "competitions": competitions,
    })


# Runs a command on the last dossier that was written, and returns what it prints. It has to end in
# time, with this exit code.
def run(command, *arguments, exit_code, seconds=120):
    line = [os.environ["PROGRAM"], command, "dossier.json", *arguments]
    outcome = subprocess.run(line, capture_output=True, text=True, timeout=seconds)
    assert outcome.returncode == exit_code, (
        f"{command} exited with {outcome.returncode}: {outcome.stderr or outcome.stdout}"
    )
    return outcome.stdout


def run_plan(moves, exit_code, seconds=120):
    write("plan.json", {"moves": moves})
    return run("plan", "plan.json", exit_code=exit_code, seconds=seconds)
