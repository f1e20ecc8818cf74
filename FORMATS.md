# The two files, and how they're rated

This is the reference for anyone who writes a manual or a household. [README.md](README.md) explains the words that it uses, and shows how to get a quote. [NOTES.md](NOTES.md) has the fine points.

## A household

See [the example](premium/examples/household.json). It has `facts`, `drivers` and `cars`, and may have an `effective_date`.
- A driver has an `id` and `facts`. They may have a `principal_car`, which is a car's id, `born`, and `incidents`, a list in which each has a `date` and `facts`.
- A car has an `id`, `facts`, and `coverages`, each with its choices, such as a limit.
- A fact or a choice is text, a number, true or false. The manual decides which are needed. `500` equals `500.00`, but not `"500"`.

**Dates** are real days, written YYYY-MM-DD. A household is refused if a date is bad, is after the effective date, or is given without one, or if an incident is dated before the day that its driver was `born`. So is a driver who gives both `born` and the fact `age`, or both `incidents` and the fact `points`.

Time is counted in whole months to the effective date. A month is complete on the original day of the month, or on the first of the next if it lacks that day. `born` gives `driver.age`, in whole years, under any manual. So someone born on 2008-02-29 turns 21 on 2029-03-01.

## A manual

See [the example](premium/examples/manual.json). It has a `name`, the `coverages` that it offers, `tables`, `steps` and an `assignment`, and may have `allowed`, a [`record`](#driving-records), a `minimum_premium` and `fees`. It's refused if it lists a coverage twice, or if a step or a fee names a table or a coverage that it doesn't have.

**Facts** are named `household.NAME`, `driver.NAME`, `car.NAME` and `choice.NAME`. The library supplies `coverage`, `car_count`, `driver_count` and `spare_car`, which is true or false. A `record` adds `incident.NAME`, and the library then also supplies `months_ago`, `prior_incidents` and `car_points`.

**A pattern** is a value, a list of values, or a range such as `{"from": 16, "below": 21}`. `from` and `to` are inside a range, and `below` isn't. An end that's left out or null is open. An empty list refuses the manual, and so does a range with no ends, except in a table's row, where it fits every number. **A condition** gives a pattern for some facts, as in `{"driver.good_student": true}`, and all of them have to match. So an empty one always holds.

The manual is refused if a condition, or a row of a table that interpolates, gives a supplied fact a pattern of the wrong kind, alone or in a list. `spare_car` is true or false, and `car_count`, `driver_count`, `car_points`, `months_ago` and `prior_incidents` are numbers. It's also refused if a step's `when` names a coverage that its own `coverages` leaves out. Other conditions that can never hold, such as a `car_count` of 0, aren't found.

**`allowed`** gives a pattern for some facts, as in `{"car.use": ["pleasure", "business"], "driver.age": {"from": 16}}`. Its patterns are checked as a condition's are, and it can't name a fact that the library supplies.
- Every value that a household gives for such a fact or choice has to fit, even if no step reads it or its driver isn't rated. Otherwise the quote stops before ranking, as in `car "wagon": the manual doesn't allow car.use = "Business"`.
- So do every incident's facts, however old it is, and an age or points that the library works out.
- A fact that's left out matters only when it's asked for. The spare-car facts needn't fit.
- The manual is refused if a condition or a table's row names a value that doesn't fit, alone or in a list. Three things are exempt: a range, the spare car's own value for that driver fact, and a number in an interpolating table's last key.
- A fact outside `allowed` can still be mistyped, in either file, and change a price with no warning.

**A table** has `keys`, which are facts, and `rows`. A row has a pattern for each key, and then its number. Exactly one row has to fit. With `"interpolate": {"to": 0.001}`, a last key that no row fits may lie between two rows that each give a single number for it. The result is on the straight line between the nearest two, and is rounded as given. If a row with a range or a list comes between those two, there's no line, and the entry is missing. If two rows give one of those points, the quote stops, and says that they repeat it. A library caller gets `:repeated_point` for that, and `:two_entries` for two rows that fit.

**Steps** are taken in order. Each has a `name` and one instruction. It's for every coverage unless it lists `coverages`, and an empty list refuses the manual. It's skipped if it has a `when` condition that doesn't hold. A figure is a number, `{"table": "ages"}` or `{"fact": "car.value"}`.

| Instruction | What it does |
|-|-|
| `"start": figure` | Begins the amount. Each coverage has one, as its first step, with no `when` |
| `"times": figure` | Multiplies by a factor of 0 or more |
| `"add": figure`, `"subtract": figure` | Adds or subtracts |
| `"discount": figure` | Takes off a percentage, from 0 to 100 |
| `"minimum": figure` | Raises the amount to at least that |
| `"round": {"to": 0.01, "mode": "half_up"}` | Rounds to a multiple of `to`. The mode is half_up if it's left out, or half_even, half_down, up, down, ceiling or floor |

A coverage that starts below zero stops the quote, though a later step may take its amount there. A score, a tie-break or a record's points may start below zero. A minus sign on `add`, `subtract` or a `minimum` step is taken as meant.

**The assignment** has these members.

| Member | What it says |
|-|-|
| `driver_score`, `car_score` | Steps that give a score. A higher one is riskier |
| `driver_tie_break`, `car_tie_break` | Optional steps that give a second score. Between equal scores, the higher tie-break is riskier |
| `car_score_per_coverage` | If true, a car's score is the sum of one for each of its coverages, and so is its tie-break |
| `direction` | `highest_to_highest` gives the riskiest driver the riskiest car, and so on down. `highest_to_lowest` starts from the least risky car |
| `principals_first` | An optional condition. Rated drivers who meet it get their principal cars before the rest are paired. `{}` means all of them |
| `stored` | An optional condition. Cars that meet it are [stored](#stored-cars), and the others are in use |
| `spare_car` | The facts that stand in for a driver's, on a car that's left without one |

A tie-break is checked and worked just as a score is. It's worked out for every driver or car, tied or not, and the ranking shows its total and steps under "tie-break". This one ranks a good student below another driver with the same score:

    "driver_tie_break": [
      {"name": "Level", "start": 1},
      {"name": "Good student", "when": {"driver.good_student": true}, "discount": 10}
    ]

A name still settles a tie that the manual leaves, and so can change the price. The id that sorts first counts as the riskier, and the ranking says "tied, ranked by id" for each of those who are tied.

If drivers outnumber cars, only the highest ranked are rated, as many as there are cars. The others have no first call on a car. If two drivers have first call on one car, the riskier gets it, and the other is paired by rank.

**A fee** has a `name`, an `amount`, which is a figure, and perhaps a `when`. It's charged `per` `policy`, `car` or `driver`. **The minimum premium** is for all of the coverages together, before fees. If they come to less, the shortfall is listed as the first fee. A minimum that's below zero refuses the manual.

## Driving records

The second example has the same family, but gives dates in place of their ages and points.

    tmp/main premium/examples/records/manual.json premium/examples/records/household.json

[Its manual](premium/examples/records/manual.json) has a `record`. `months` is a figure, and `points` is steps that are checked and worked as `driver_score` is.

    "record": {
      "months": {"table": "periods"},
      "points": [
        {"name": "Kind", "start": {"table": "incidents"}},
        {"name": "Repeat", "when": {"prior_incidents": {"from": 1}}, "add": 1},
        {"name": "Aged", "when": {"months_ago": {"from": 36}}, "discount": 50}
      ]
    }

Both are worked for each incident, and the worksheet has a driver's incidents oldest first, and then as listed. They see the household's facts, `car_count`, `driver_count`, the driver's facts (with any age, but not `points`), `incident.NAME` and `months_ago`.
- An incident is **too old** if `months_ago` is `months` or more. Its steps aren't worked.
- The steps also see `prior_incidents`: on how many earlier dates that driver has an incident that isn't too old. If they end below zero, the quote stops.
- Of a driver's other incidents on one date, the one with the most points is **counted**, or the first listed of equals. The rest are marked **same day**.
- `driver.points` is the exact sum of those that are counted. Like an age, it then serves everywhere as if the driver had given it. A spare car keeps its own facts.
- Under a manual with a `record`, every driver has to give `incidents`, even if empty. Under any other, none may.

A coverage's steps may then ask for **`car_points`**, which is the points of the car's rated driver, or 0 for a spare car. The highest-ranked car also carries the points of every driver who isn't rated, whatever the direction or their principal cars. [Stored cars](#stored-cars) pass their points to a car in use. Outside the places given here, `car_points`, `months_ago`, `prior_incidents` and `incident.NAME` are missing facts.

[The household](premium/examples/records/household.json) takes effect on 2027-03-01, when Maria is 47 and Theo is 17. Her speeding was 18 months before, inside the 36 that "periods" gives it, so it's counted for 1 point. [The worksheet](premium/examples/records/worksheet.txt) shows that under "Driving records":

      Maria
        born          1979-06-15        age 47
        2025-08-10    counted           18 months ago, prior_incidents = 0
          months      36                periods, row 1: incident.kind = "speeding"
          Kind        start 1     1.00  incidents, row 1: incident.kind = "speeding"
          Repeat      skip        1.00  doesn't apply: prior_incidents = 0
          Aged        skip        1.00  doesn't apply: months_ago = 18
        total points              1.00

The assignment shows each car's points, and whose they are. The step "Points" looks them up in "surcharges", and the premium is 1954.64, as in the first example.

      wagon      Theo         by rank  car_points = 0 (Theo 0)
      hatchback  Maria        by rank  car_points = 1 (Maria 1)
      pickup     (spare car)           car_points = 0

A library caller finds all this in a `Worksheet`'s `effective_date` and `records`, and in each of its cars' `points`.

## Stored cars

A car that's laid up, and insured only for COMP, could take a driver and their points away from the car that's really driven. To prevent that, give the `assignment` a condition:

    "stored": {"car.use": "stored"}

It's checked as any other condition is, and is read for every car. Like a fee per car, it sees the car's facts, the household's, `car_count` and `driver_count`. A fact that it lacks stops the quote, as in `deciding whether car "wagon" is stored: car.use isn't given`.
- The cars in use get the drivers that they'd get if the stored cars weren't in the ranking, in either direction. So only the highest-ranked drivers can have first call, as many as there are cars in use.
- Nobody has first call on a stored car. A driver whose principal car is stored is paired by rank.
- Any drivers who remain get the stored cars by rank, in the manual's direction. A stored car without a driver has the spare-car rating.
- Points that would go in a stored car's `car_points` go on the highest-ranked car in use. Its driver's `driver.points` doesn't change. If every car is stored, the points stay on the driver's own car, or on the highest-ranked car if the driver isn't rated. Only a manual with a `record` has `car_points`, so under any other, no points move.
- A stored car is still ranked, counted in `car_count`, and charged its coverages and fees.

The assignment marks each stored car. Here the second example's family has just the wagon and a stored roadster:

      wagon     Theo   by rank          car_points = 1 (Theo 0 + Maria 1)
      roadster  Maria  by rank, stored  car_points = 0

A library caller reads `sheet.assignment.is_stored`, which has true or false for each of `sheet.cars`. `sheet.assignment.in_use` has the positions of the cars in use, riskiest first, whatever the direction.
