{
  "name": "A contested car, unusual rounding and a shortfall",
  "coverages": ["BI", "COMP"],
  "tables": {
    "values": {
      "keys": ["car.value"],
      "interpolate": {"to": 0.05, "mode": "half_even"},
      "rows": [[0, 1], [8000, 2]]
    }
  },
  "assignment": {
    "driver_score": [{"name": "Points", "start": {"fact": "driver.points"}}],
    "car_score": [{"name": "Value", "start": {"table": "values"}}],
    "direction": "highest_to_lowest",
    "principals_first": {},
    "spare_car": {}
  },
  "steps": [
    {"name": "Base", "start": 100},
    {"name": "Value", "coverages": ["COMP"], "times": {"table": "values"}},
    {"name": "Trend", "coverages": ["COMP"], "times": 1.000000000001},
    {"name": "Credit", "coverages": ["COMP"], "subtract": 150},
    {"name": "Expense", "coverages": ["COMP"], "add": {"fact": "choice.expense"}},
    {"name": "Fives", "coverages": ["COMP"], "round": {"to": 5, "mode": "ceiling"}}
  ],
  "minimum_premium": 300
}
