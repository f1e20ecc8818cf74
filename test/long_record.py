#!/usr/bin/env python3
"""Quotes one car for a driver with a very long record, and a crowd of drivers who aren't rated."""
import datetime

from helpers import from_fact, premium, worksheet

DAYS, OTHERS = 50_000, 20_000
TODAY = datetime.date(2027, 3, 1)


def incident(days_ago, points):
    return {"date": str(TODAY - datetime.timedelta(days_ago)), "facts": {"points": points}}


manual = {
    "name": "Long",
    "coverages": ["BI"],
    "record": {
        "months": 12_000,
        "points": from_fact("incident.points") + [{"name": "Repeat", "add": {"fact": "prior_incidents"}}],
    },
    "assignment": {
        "driver_score": from_fact("driver.points"),
        "car_score": from_fact("car_count"),
        "direction": "highest_to_highest",
        "spare_car": {},
    },
    "steps": from_fact("car_points"),
}
household = {
    "effective_date": str(TODAY),
    "drivers": [{"id": "long", "incidents": [incident(n, points) for points in (1, 2) for n in range(DAYS)]}]
    + [{"id": f"d{n}", "incidents": [incident(n, 1)]} for n in range(OTHERS)],
    "cars": [{"id": "van", "coverages": {"BI": {}}}],
}

# Each day counts 2 points, and one more for each day before it.
dollars = sum(2 + earlier for earlier in range(DAYS)) + OTHERS

text = worksheet(manual, household)
assert (text.count("counted"), text.count("same day")) == (DAYS + OTHERS, DAYS)
assert premium(text) == f"{dollars}.00", premium(text)
