{
  "effective_date": "2027-03-01",
  "facts": {"territory": "01"},
  "drivers": [
    {
      "id": "Maria", "born": "1979-06-15", "facts": {"good_student": false},
      "incidents": [{"date": "2025-08-10", "facts": {"kind": "speeding"}}]
    },
    {"id": "Theo", "born": "2009-11-02", "facts": {"good_student": true}, "incidents": []}
  ],
  "cars": [
    {
      "id": "pickup",
      "facts": {"value": 3500},
      "coverages": {"BI": {"limit": "50/100"}, "COMP": {"deductible": 1000}}
    },
    {
      "id": "wagon",
      "facts": {"value": 21000},
      "coverages": {"BI": {"limit": "50/100"}, "PD": {"limit": 50000}, "COLL": {"deductible": 500}}
    },
    {
      "id": "hatchback",
      "facts": {"value": 8000},
      "coverages": {"BI": {"limit": "50/100"}, "PD": {"limit": 50000}}
    }
  ]
}
