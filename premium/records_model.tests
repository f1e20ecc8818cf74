// Compares printed driving records with a slow, plain model that counts in half points and shares
// no code with them.
import premium { Household, Manual }

// The ranges are small, so that shared dates and equal points are common.
type Day = Int where 0 <= it <= 5
type Level = Int where 0 <= it <= 3
type CarCount = Int where 1 <= it <= 4
type LaidUp = [Bool; 4]

data Event { day: Day, half_points: Level, is_serious: Bool }
type History = List<Event> where it.size <= 8
type Histories = List<History> where 1 <= it.size <= 4

const dates: [Str; 6] = [
  "2022-02-28", "2022-03-01", "2024-02-28", "2024-02-29", "2027-01-31", "2027-02-28",
]

const months_ago: [Int; 6] = [60, 59, 36, 35, 0, 0]

const manual_outline = """
  \{"name": "model", "coverages": ["BI"],
   "record": \{"months": \{"fact": "incident.period"\}, "points": [
     \{"name": "own", "start": \{"fact": "incident.halves"\}\},
     \{"name": "prior", "add": \{"fact": "prior_incidents"\}\},
     \{"name": "half", "times": 0.5\}]\},
   "assignment": \{
     "driver_score": [\{"name": "points", "start": \{"fact": "driver.points"\}\}],
     "car_score": [\{"name": "size", "start": \{"fact": "car.size"\}\}],
     "direction": "DIRECTION", "stored": STORED, "spare_car": \{"points": 9\}\},
   "steps": [\{"name": "points", "start": \{"fact": "car_points"\}\}]\}
  """

// The last car is the riskiest.
fn household_json(histories: Histories, car_count: CarCount, laid_up: LaidUp) -> Text {
  drivers = List<Text>.filled_by(histories.size, i => {
    incidents = histories[i].map(event => {
      facts = "\{\"period\": {period(event)}, \"halves\": {event.half_points}\}"
      "\{\"date\": \"{dates[event.day]}\", \"facts\": {facts}\}"
    })

    "\{\"id\": \"d{i}\", \"incidents\": [{incidents.join(", ")}]\}"
  })

  cars = List<Text>.filled_by(car_count, i => {
    facts = "\{\"size\": {i}, \"laid_up\": {laid_up[i]}\}"
    "\{\"id\": \"c{i}\", \"facts\": {facts}, \"coverages\": \{\"BI\": \{\}\}\}"
  })

  `{"effective_date": "2027-02-28", `
    + "\"drivers\": [{drivers.join(", ")}], \"cars\": [{cars.join(", ")}]\}"
}

fn period(event: Event) -> Int {
  if event.is_serious { 60 } else { 36 }
}

fn is_recent(event: Event) -> Bool { months_ago[event.day] < period(event) }

fn worth(event: Event, history: History) -> Int {
  earlier = history.filter(other => is_recent(other) and other.day < event.day)
  event.half_points + Set.of(earlier.map(other => other.day)).size
}

fn verdict(at: Size, history: History) -> Text {
  event = history[at]
  if not is_recent(event) { return "too old" }
  for i, other in history {
    is_rival = is_recent(other) and other.day == event.day
    if is_rival and (worth(other, history), -i) > (worth(event, history), -at) { return "same day" }
  }

  "counted"
}

// Returns each incident's date, mark and points as they're printed, and each driver's total.
fn printed_records(text: Str) -> List<Text> {
  var found = List<Text>()
  for line in text.cut_text("\nDrivers, ").0.lines() {
    match line.words().list() {
      [date, "counted", ..] => found.push("{date} counted")
      [date, "too", "old", ..] => found.push("{date} too old")
      [date, "same", "day", ..] => found.push("{date} same day")
      ["half", "x", _, points] => found.push(points)
      ["total", "points", points] => found.push("total {points}")
      else => {}
    }
  }

  found
}

fn points_text(halves: Int) -> Text { "{halves / 2}.{halves % 2 * 5}0" }

test "each incident is printed once, and each counted point is charged to one car" (
  histories: Histories,
  car_count: CarCount,
  is_inverted: Bool,
  stores_cars: Bool,
  laid_up: LaidUp,
) {
  var expected = List<Text>(), totals = List<Int>()
  for history in histories {
    var total = 0
    for day, date in dates {
      for at, event in history {
        if event.day != day { continue }
        expected.push("{date} {verdict(at, history)}")
        if is_recent(event) { expected.push(points_text(worth(event, history))) }
        if verdict(at, history) == "counted" { total += worth(event, history) }
      }
    }

    expected.push("total {points_text(total)}")
    totals.push(total)
  }

  ranked = List<Int>.filled_by(car_count, rank => car_count - 1 - rank)
  in_use = ranked.filter(car => not (stores_cars and laid_up[car]))
  carriers = if in_use.is_empty() { ranked } else { in_use }
  var on_car = List<Int>.filled(car_count, 0)
  for rank, total in totals.sorted().reversed() {
    car = if rank >= carriers.size {
      carriers[0]
    } else if is_inverted {
      carriers[carriers.size - 1 - rank]
    } else {
      carriers[rank]
    }

    on_car[car] += total
  }

  direction = if is_inverted { "highest_to_lowest" } else { "highest_to_highest" }
  stored = if stores_cars { `{"car.laid_up": true}` } else { "null" }
  sheet = premium.quote(
    Manual.from_json(manual_outline.replace("DIRECTION", direction).replace("STORED", stored)),
    Household.from_json(household_json(histories, car_count, laid_up)),
  )
  expect printed_records(premium.worksheet_text(sheet)) == expected
  expect sheet.cars.map(car => "{car.coverages[0].amount}")
    == on_car.map(halves => points_text(halves))
  expect "{sheet.premium}" == points_text(totals.sum())
}
