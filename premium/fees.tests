import ./helpers { parsed }

// No two cars or drivers have the same facts, and the first of each owes nothing.
const family = """
  \{
    "facts": \{"due": 7\},
    "drivers": [
      \{"id": "ann", "facts": \{"owes": false\}\},
      \{"id": "bo", "facts": \{"owes": true, "due": 2\}\},
      \{"id": "cy", "facts": \{"owes": true, "due": 3\}\}
    ],
    "cars": [
      \{"id": "coupe", "facts": \{"owes": false\}, "coverages": \{"BI": \{"due": 9\}\}\},
      \{"id": "van", "facts": \{"owes": true, "due": 4\}, "coverages": \{"BI": \{\}\}\},
      \{"id": "bus", "facts": \{"owes": true, "due": 5\}, "coverages": \{"BI": \{\}\}\}
    ]
  \}
  """

const outline = """
  \{"name": "test", "coverages": ["BI"], "steps": [], "fees": [\{"name": "tax", MEMBERS\}],
   "assignment": \{
     "driver_score": [], "car_score": [], "direction": "highest_to_highest", "spare_car": \{\}\}\}
  """

// Returns what the family is charged, under a manual whose only fee has these members.
fn charged(members: Str) -> Text {
  manual = parsed<Contents>(outline.replace("MEMBERS", members))
  charges = charge_fees(manual, parsed<Household>(family)) catch refusal { return "{refusal}" }
  charges.map(charge => "{charge.name} {charge.amount}").join(", ")
}

test "each car's or driver's own facts decide whether they're charged, and how much" {
  expect charged(`"per": "car", "when": {"car.owes": true}, "amount": {"fact": "car.due"}`)
    == "tax (van) 4.00, tax (bus) 5.00"
  expect charged(`"per": "driver", "when": {"driver.owes": true}, "amount": {"fact": "driver.due"}`)
    == "tax (bo) 2.00, tax (cy) 3.00"
  expect charged(`"per": "policy", "amount": {"fact": "household.due"}`) == "tax 7.00"
}

test "a fee can't read the facts of anything that it isn't charged for" {
  (per, name, fact) = each(
    ("policy", "tax", "car.owes"),
    ("policy", "tax", "driver.owes"),
    ("car", "tax (coupe)", "driver.owes"),
    ("car", "tax (coupe)", "choice.due"),
    ("driver", "tax (ann)", "car.owes"),
  )
  expect charged("\"per\": \"{per}\", \"amount\": \{\"fact\": \"{fact}\"\}")
    == "fee \"{name}\": {fact} isn't given"
}
