#!/usr/bin/env python3
"""Times the second example under a manual that has 42,000 ZIP codes in `allowed`."""
import json
import os
import resource
import subprocess

EXAMPLE = os.path.join(os.path.dirname(__file__), "../premium/examples/records")
CODES = range(10_000, 52_000)


def example(name):
    with open(f"{EXAMPLE}/{name}.json") as file:
        return json.load(file)


def quote(manual, household):
    """Returns how the program ended, and its seconds on the processor, which other scripts don't add to."""
    for name, contents in [("manual.json", manual), ("household.json", household)]:
        with open(name, "w") as file:
            file.write(json.dumps(contents))

    command = [os.environ["PROGRAM"], "manual.json", "household.json"]
    before = resource.getrusage(resource.RUSAGE_CHILDREN)
    ended = subprocess.run(command, capture_output=True, text=True, timeout=20)
    after = resource.getrusage(resource.RUSAGE_CHILDREN)
    return ended, after.ru_utime + after.ru_stime - before.ru_utime - before.ru_stime


def outcome(manual, zip_code):
    """Returns the premium, or else the exit code and the message, which have to come within a second."""
    household = example("household")
    household["facts"]["zip"] = zip_code
    ended, seconds = quote(manual, household)
    assert seconds < 1, seconds
    return ended.stdout.split()[-1] if ended.returncode == 0 else (ended.returncode, ended.stderr)


def refusal(place, code):
    return 2, f"quote: in the manual: {place}: the manual doesn't allow household.zip = {code}\n"


def check_table():
    manual = example("manual")
    rows = [[coverage, float(code), 1.05] for coverage in manual["coverages"] for code in CODES]
    manual["allowed"] = {"household.zip": list(CODES)}
    manual["tables"]["zips"] = {"keys": ["coverage", "household.zip"], "rows": rows}
    manual["steps"].insert(1, {"name": "ZIP", "times": {"table": "zips"}})
    assert outcome(manual, 10007) == "2049.64"

    rows[-1][1] = 99999.0
    assert outcome(manual, 10007) == refusal('table "zips"', "99999.0")


def check_fees(patterns):
    manual = example("manual")
    manual["allowed"] = {"household.zip": [str(code) for code in CODES]}
    manual["fees"] += [
        {"name": "Levy", "per": "policy", "when": {"household.zip": pattern}, "amount": 5} for pattern in patterns
    ]
    assert outcome(manual, "10007") == "1959.64"

    manual["fees"][-1]["when"] = {"household.zip": "99999"}
    assert outcome(manual, "10007") == refusal('fee "Levy"', '"99999"')


check_table()
check_fees([str(code) for code in CODES])
check_fees([[str(code) for code in CODES[at : at + 14]] for at in range(0, len(CODES), 14)])
