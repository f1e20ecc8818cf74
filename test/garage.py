#!/usr/bin/env python3
"""Quotes one car in use that ranks below a great many stored cars, each of which gets a driver."""
from helpers import from_fact, premium, worksheet

STORED, DRIVERS = 20_000, 25_000

manual = {
    "name": "Garage",
    "coverages": ["BI"],
    "record": {"months": 36, "points": [{"name": "One", "start": 1}]},
    "assignment": {
        "driver_score": from_fact("driver.points"),
        "car_score": from_fact("car.size"),
        "direction": "highest_to_highest",
        "stored": {"car.size": {"from": 2}},
        "spare_car": {},
    },
    "steps": from_fact("car_points") + [{"name": "Size", "times": {"fact": "car.size"}}],
}
household = {
    "effective_date": "2027-03-01",
    "drivers": [{"id": f"d{n}", "incidents": [{"date": "2026-03-01"}]} for n in range(DRIVERS)],
    "cars": [{"id": f"c{n}", "facts": {"size": 1 + n}, "coverages": {"BI": {}}} for n in range(1 + STORED)],
}

# A point costs a dollar on the car in use, and more on any other.
text = worksheet(manual, household)
assert (text.count("by rank, stored"), text.count("not rated")) == (STORED, DRIVERS - STORED - 1)
assert premium(text) == f"{DRIVERS}.00", premium(text)
