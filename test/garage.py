#!/usr/bin/env python3
"""Quotes one car in use that ranks below a great many stored cars, each of which gets a driver."""
import json
import os
import subprocess

STORED, DRIVERS = 20_000, 25_000


def from_fact(fact):
    return [{"name": "Start", "start": {"fact": fact}}]


manual = {
    "name": "Garage",
    "coverages": ["BI"],
    "record": {"months": 36, "points": [{"name": "One", "start": 1}]},
    "assignment": {
        "driver_score": from_fact("driver.points"),
        "car_score": from_fact("car.size"),
        "direction": "highest_to_highest",
        "stored": {"car.size": {"from": 2}},
        "spare_car": {},
    },
    "steps": from_fact("car_points") + [{"name": "Size", "times": {"fact": "car.size"}}],
}
household = {
    "effective_date": "2027-03-01",
    "drivers": [{"id": f"d{n}", "incidents": [{"date": "2026-03-01"}]} for n in range(DRIVERS)],
    "cars": [{"id": f"c{n}", "facts": {"size": 1 + n}, "coverages": {"BI": {}}} for n in range(1 + STORED)],
}
for name, contents in [("manual.json", manual), ("household.json", household)]:
    with open(name, "w") as file:
        json.dump(contents, file)

# A point costs a dollar on the car in use, and more on any other.
command = [os.environ["PROGRAM"], "manual.json", "household.json"]
text = subprocess.run(command, check=True, capture_output=True, text=True).stdout
assert (text.count("by rank, stored"), text.count("not rated")) == (STORED, DRIVERS - STORED - 1)
assert text.splitlines()[-1].split() == ["Premium", f"{DRIVERS}.00"], text.splitlines()[-1]
