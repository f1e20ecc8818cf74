{
  "drivers": [
    {"id": "Al", "facts": {"points": 0}},
    {"id": "Bo", "facts": {"points": 2}, "principal_car": "van"},
    {"id": "Cy", "facts": {"points": 3}, "principal_car": "van"},
    {"id": "Di", "facts": {"points": 1}}
  ],
  "cars": [
    {"id": "coupe", "facts": {"value": 1000}, "coverages": {"COMP": {"expense": 60}}},
    {"id": "van", "facts": {"value": 8000}, "coverages": {"BI": {}}}
  ]
}
