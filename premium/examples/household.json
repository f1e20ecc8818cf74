{
  "facts": {"territory": "01"},
  "drivers": [
    {"id": "Maria", "facts": {"age": 47, "points": 1, "good_student": false}},
    {"id": "Theo", "facts": {"age": 17, "points": 0, "good_student": true}}
  ],
  "cars": [
    {
      "id": "pickup",
      "facts": {"value": 3500},
      "coverages": {"BI": {"limit": "50/100"}, "COMP": {"deductible": 1000}}
    },
    {
      "id": "wagon",
      "facts": {"value": 21000},
      "coverages": {"BI": {"limit": "50/100"}, "PD": {"limit": 50000}, "COLL": {"deductible": 500}}
    },
    {
      "id": "hatchback",
      "facts": {"value": 8000},
      "coverages": {"BI": {"limit": "50/100"}, "PD": {"limit": 50000}}
    }
  ]
}
