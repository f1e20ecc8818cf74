{
  "name": "Example Mutual, six-month auto policy",
  "coverages": ["BI", "PD", "COLL", "COMP"],

  "tables": {
    "base rates": {
      "keys": ["coverage", "household.territory"],
      "rows": [
        ["BI", "01", 212], ["PD", "01", 148], ["COLL", "01", 265], ["COMP", "01", 74],
        ["BI", "02", 131], ["PD", "02", 102], ["COLL", "02", 219], ["COMP", "02", 88]
      ]
    },
    "ages": {
      "keys": ["driver.age"],
      "rows": [
        [{"from": 16, "below": 21}, 2.45],
        [{"from": 21, "below": 25}, 1.60],
        [{"from": 25, "below": 70}, 1.00],
        [{"from": 70}, 1.15],
        ["spare", 0.80]
      ]
    },
    "points": {
      "keys": ["driver.points"],
      "rows": [[0, 1.00], [1, 1.15], [2, 1.35], [{"from": 3, "to": 6}, 1.80]]
    },
    "periods": {
      "keys": ["incident.kind"],
      "rows": [[["speeding", "accident"], 36], ["dui", 60]]
    },
    "incidents": {
      "keys": ["incident.kind"],
      "rows": [["speeding", 1], ["accident", 2], ["dui", 4]]
    },
    "surcharges": {
      "keys": ["car_points"],
      "rows": [[0, 1.00], [1, 1.15], [2, 1.35], [{"from": 3, "to": 6}, 1.80]]
    },
    "limits": {
      "keys": ["coverage", "choice.limit"],
      "rows": [
        ["BI", "25/50", 1.00], ["BI", "50/100", 1.22], ["BI", "100/300", 1.48],
        ["PD", 25000, 1.00], ["PD", 50000, 1.06], ["PD", 100000, 1.11]
      ]
    },
    "car values": {
      "keys": ["car.value"],
      "interpolate": {"to": 0.001},
      "rows": [[2000, 0.40], [10000, 0.75], [25000, 1.20], [80000, 2.30]]
    },
    "deductibles": {
      "keys": ["choice.deductible"],
      "rows": [[250, 1.15], [500, 1.00], [1000, 0.82]]
    }
  },

  "record": {
    "months": {"table": "periods"},
    "points": [
      {"name": "Kind", "start": {"table": "incidents"}},
      {"name": "Repeat", "when": {"prior_incidents": {"from": 1}}, "add": 1},
      {"name": "Aged", "when": {"months_ago": {"from": 36}}, "discount": 50}
    ]
  },

  "assignment": {
    "driver_score": [
      {"name": "Age", "start": {"table": "ages"}},
      {"name": "Points", "times": {"table": "points"}}
    ],
    "car_score": [
      {"name": "Base rate", "start": {"table": "base rates"}},
      {"name": "Car value", "coverages": ["COLL", "COMP"], "times": {"table": "car values"}}
    ],
    "car_score_per_coverage": true,
    "direction": "highest_to_highest",
    "spare_car": {"age": "spare", "points": 0, "good_student": false}
  },

  "steps": [
    {"name": "Base rate", "start": {"table": "base rates"}},
    {"name": "Limit", "coverages": ["BI", "PD"], "times": {"table": "limits"}},
    {"name": "Car value", "coverages": ["COLL", "COMP"], "times": {"table": "car values"}},
    {"name": "Deductible", "coverages": ["COLL", "COMP"], "times": {"table": "deductibles"}},
    {"name": "Cents", "round": {"to": 0.01}},
    {"name": "Age", "coverages": ["BI", "PD", "COLL"], "times": {"table": "ages"}},
    {"name": "Points", "coverages": ["BI", "PD", "COLL"], "times": {"table": "surcharges"}},
    {"name": "Good student", "coverages": ["BI", "PD", "COLL"], "when": {"driver.good_student": true}, "discount": 10},
    {"name": "Multi-car", "when": {"car_count": {"from": 2}}, "discount": 15},
    {"name": "Dollars", "round": {"to": 1}},
    {"name": "Minimum", "minimum": 35}
  ],

  "minimum_premium": 250,
  "fees": [
    {"name": "Policy fee", "per": "policy", "amount": 20},
    {"name": "Theft prevention fund", "per": "car", "amount": 0.88},
    {"name": "State filing", "per": "driver", "when": {"driver.points": {"from": 3}}, "amount": 25}
  ]
}
