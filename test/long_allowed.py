#!/usr/bin/env python3
"""Times the second example under manuals that have 42,000 values in `allowed`."""
import json
import os
import resource

from helpers import premium, run_quote

EXAMPLE = os.path.join(os.path.dirname(__file__), "../premium/examples/records")
CODES = range(10_000, 52_000)
USES = 6_000


def example(name):
    with open(f"{EXAMPLE}/{name}.json") as file:
        return json.load(file)


def timed_quote(manual, household):
    """Returns how the program ended, and its seconds on the processor, which other scripts don't add to."""
    before = resource.getrusage(resource.RUSAGE_CHILDREN)
    ended = run_quote(manual, household, timeout=20)
    after = resource.getrusage(resource.RUSAGE_CHILDREN)
    return ended, after.ru_utime + after.ru_stime - before.ru_utime - before.ru_stime


def outcome(manual, zip_code):
    """Returns the premium, or else the exit code and the message, which have to come within a second."""
    household = example("household")
    household["facts"]["zip"] = zip_code
    ended, seconds = timed_quote(manual, household)
    assert seconds < 1, seconds
    return premium(ended.stdout) if ended.returncode == 0 else (ended.returncode, ended.stderr)


def refusal(place, code):
    return 2, f"quote: in the manual: {place}: the manual doesn't allow household.zip = {code}\n"


def check_table():
    manual = example("manual")
    rows = [[coverage, float(code), 1.05] for coverage in manual["coverages"] for code in CODES]
    manual["allowed"] = {"household.zip": list(CODES)}
    manual["tables"]["zips"] = {"keys": ["coverage", "household.zip"], "rows": rows}
    manual["steps"].insert(1, {"name": "ZIP", "times": {"table": "zips"}})
    assert outcome(manual, 10007) == "2049.64"

    rows[-1][1] = 99999.0
    assert outcome(manual, 10007) == refusal('table "zips"', "99999.0")


def check_fees(patterns):
    manual = example("manual")
    manual["allowed"] = {"household.zip": [str(code) for code in CODES]}
    manual["fees"] += [
        {"name": "Levy", "per": "policy", "when": {"household.zip": pattern}, "amount": 5} for pattern in patterns
    ]
    assert outcome(manual, "10007") == "1959.64"

    manual["fees"][-1]["when"] = {"household.zip": "99999"}
    assert outcome(manual, "10007") == refusal('fee "Levy"', '"99999"')


# Each of these gives a fact all of the values, somewhere that `allowed` checks, and returns the fact.


def in_steps(manual, household, values):
    manual["steps"] += [{"name": "x", "when": {"car_count": 9, "car.zip": value}, "add": 1} for value in values]
    return "car.zip"


def in_fees(manual, household, values):
    for value in values:
        manual["fees"].append({"name": "x", "per": "car", "when": {"car_count": 9, "car.zip": value}, "amount": 1})
    return "car.zip"


def in_one_list(manual, household, values):
    manual["assignment"]["stored"] = {"car_count": 9, "car.zip": values}
    return "car.zip"


def in_tables(manual, household, values):
    manual["tables"].update({f"t{n}": {"keys": ["car.zip"], "rows": [[value, 1]]} for n, value in enumerate(values)})
    return "car.zip"


def in_cars(manual, household, values):
    for n, value in enumerate(values):
        household["cars"].append({"id": f"c{n}", "facts": {"zip": value}, "coverages": {"PD": {"limit": 50000}}})
    return "car.zip"


def in_choices(manual, household, values):
    for n, value in enumerate(values):
        household["cars"].append({"id": f"c{n}", "coverages": {"PD": {"limit": 50000, "zip": value}}})
    return "choice.zip"


def in_drivers(manual, household, values):
    for n, value in enumerate(values):
        facts = {"age": 40, "good_student": False, "zip": value}
        household["drivers"].append({"id": f"d{n}", "facts": facts, "incidents": []})
    return "driver.zip"


def in_incidents(manual, household, values):
    for value in values:
        household["drivers"][0]["incidents"].append({"date": "2001-01-01", "facts": {"kind": "dui", "zip": value}})
    return "incident.zip"


def in_worked_out_points(manual, household, values):
    manual["record"]["points"] = [{"name": "x", "start": {"fact": "incident.points"}}]
    for name in ["points", "surcharges"]:
        manual["tables"][name]["rows"] = [[{"from": 0}, 1]]
    household["drivers"] = [
        {
            "id": f"d{n}",
            "facts": {"age": 40, "good_student": False},
            "incidents": [{"date": "2027-01-01", "facts": {"kind": "dui", "points": value}}],
        }
        for n, value in enumerate(values)
    ]
    return "driver.points"


def check_adds_little(place, listed_as, given_as):
    """The values are from the end of the list, so that any search of it is slow."""
    manual, household = example("manual"), example("household")
    fact = place(manual, household, [given_as(code) for code in CODES[-USES:]])
    unchecked, seconds_without = timed_quote(manual, household)
    manual["allowed"] = {fact: [listed_as(code) for code in CODES]}
    checked, seconds = timed_quote(manual, household)
    assert checked.returncode == 0 and checked.stdout == unchecked.stdout, checked.stderr
    assert seconds < 2 * seconds_without + 0.3, (place.__name__, listed_as, given_as, seconds_without, seconds)


for place in [in_steps, in_fees, in_one_list, in_tables, in_cars, in_choices, in_drivers, in_incidents]:
    for listed_as, given_as in [(str, str), (int, float), (float, int)]:
        check_adds_little(place, listed_as, given_as)

check_adds_little(in_worked_out_points, int, float)
check_table()
check_fees([str(code) for code in CODES])
check_fees([[str(code) for code in CODES[at : at + 14]] for at in range(0, len(CODES), 14)])
