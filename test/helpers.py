"""What the scripts here share. It has no #! line, so it isn't run as one of them."""
import json
import os
import subprocess


def from_fact(fact):
    """Returns steps that come to just that fact."""
    return [{"name": "Start", "start": {"fact": fact}}]


def run_quote(manual, household, timeout=None):
    """Writes the two files, runs the built program on them, and returns how it ended."""
    for name, contents in [("manual.json", manual), ("household.json", household)]:
        with open(name, "w") as file:
            file.write(json.dumps(contents))

    command = [os.environ["PROGRAM"], "manual.json", "household.json"]
    return subprocess.run(command, capture_output=True, text=True, timeout=timeout)


def worksheet(manual, household):
    """Returns what the program prints for a quote that has to succeed."""
    ended = run_quote(manual, household)
    assert ended.returncode == 0, (ended.returncode, ended.stderr)
    return ended.stdout


def premium(text):
    """Returns the amount on a worksheet's last line."""
    label, amount = text.splitlines()[-1].split()
    assert label == "Premium", label
    return amount
