#!/usr/bin/env python3
"""Quotes a fleet against a table with a row for every ZIP code, and checks it with exact fractions."""
import math
from fractions import Fraction

from helpers import premium, worksheet

ZIP_CODES, CARS, DRIVERS, FACTORS = 42_000, 200, 150, 60
COVERAGES = ["BI", "PD", "COLL"]


def base_rate(zip_code):
    return 100 + zip_code % 397


def zip_of(car):
    return car * 211 % ZIP_CODES


manual = {
    "name": "Large",
    "coverages": COVERAGES,
    "allowed": {"car.zip": [f"{z:05}" for z in range(ZIP_CODES)], "driver.risk": {"from": 2}},
    "tables": {
        "zips": {"keys": ["car.zip"], "rows": [[f"{z:05}", base_rate(z)] for z in range(ZIP_CODES)]}
    },
    "assignment": {
        "driver_score": [{"name": "Risk", "start": {"fact": "driver.risk"}}],
        "car_score": [{"name": "Size", "start": {"fact": "car.size"}}],
        "car_tie_break": [{"name": "Base", "start": {"table": "zips"}}],
        "direction": "highest_to_highest",
        "spare_car": {"risk": 1},
    },
    "steps": [{"name": "Base", "start": {"table": "zips"}}, {"name": "Risk", "times": {"fact": "driver.risk"}}]
    + [{"name": f"Factor {n}", "times": 1.013} for n in range(FACTORS)]
    + [{"name": "Cents", "round": {"to": 0.01}}],
}
household = {
    "drivers": [{"id": f"d{n}", "facts": {"risk": 2 + n}} for n in range(DRIVERS)],
    "cars": [
        {"id": f"c{n}", "facts": {"zip": f"{zip_of(n):05}", "size": n}, "coverages": {c: {} for c in COVERAGES}}
        for n in range(CARS)
    ],
}

# The smallest cars are spare, and the rest take the drivers in order.
risks = [1] * (CARS - DRIVERS) + [2 + n for n in range(DRIVERS)]
chain = Fraction("1.013") ** FACTORS
cents = len(COVERAGES) * sum(
    math.floor(100 * base_rate(zip_of(n)) * risks[n] * chain + Fraction(1, 2)) for n in range(CARS)
)

charged = premium(worksheet(manual, household))
assert charged == f"{cents // 100}.{cents % 100:02}", charged
