// The facts that a manual can ask for, and where their values come from.
import ./household { Facts, Household, Value }
import ./number { Number }
import ./problems { Problem }

// A manual writes one as "driver.age", or as "car_count".
pub type Fact =
  | household(Text)
  | driver(Text)
  | car(Text)
  | choice(Text)  // what was chosen for this coverage, such as its limit
  | incident(Text)
  | coverage   // this coverage's name
  | spare_car  // whether this car has the spare-car rating in place of a driver
  | car_count
  | driver_count
  | months_ago       // the whole months from this incident to the effective date
  | prior_incidents  // on how many earlier dates its driver has an incident that isn't too old
  | car_points       // the points of the drivers that this car carries

pub Fact is Shown, FromText {
  misfit = "must be a fact such as driver.age, car.symbol, choice.limit, household.zip or coverage"

  fn text(self) -> Text {
    match self {
      :household(name) => "household.{name}"
      :driver(name) => "driver.{name}"
      :car(name) => "car.{name}"
      :choice(name) => "choice.{name}"
      :incident(name) => "incident.{name}"
      :coverage => "coverage"
      :spare_car => "spare_car"
      :car_count => "car_count"
      :driver_count => "driver_count"
      :months_ago => "months_ago"
      :prior_incidents => "prior_incidents"
      :car_points => "car_points"
    }
  }

  fn read(text: Str) -> Fact? {
    match text.cut('.') {
      ("household", some(name)) => :household(name)
      ("driver", some(name)) => :driver(name)
      ("car", some(name)) => :car(name)
      ("choice", some(name)) => :choice(name)
      ("incident", some(name)) => :incident(name)
      ("coverage", none) => :coverage
      ("spare_car", none) => :spare_car
      ("car_count", none) => :car_count
      ("driver_count", none) => :driver_count
      ("months_ago", none) => :months_ago
      ("prior_incidents", none) => :prior_incidents
      ("car_points", none) => :car_points
      else => none
    }
  }
}

// Whether the library works the fact out, so that no household gives it.
internal fn Fact.is_supplied(self) -> Bool {
  match self {
    :household(_) | :driver(_) | :car(_) | :choice(_) | :incident(_) => false
    :coverage | :spare_car | :car_count | :driver_count | :months_ago | :prior_incidents
      | :car_points => true
  }
}

// The fact can have that kind of value. Those that a household gives may be of any kind.
pub spec fn is_kind_for(value: Value, fact: Fact) -> Bool {
  match fact {
    :household(_) | :driver(_) | :car(_) | :choice(_) | :incident(_) => true
    :coverage => value is :text(_)
    :spare_car => value is :flag(_)
    :car_count | :driver_count | :months_ago | :prior_incidents | :car_points => value is :number(_)
  }
}

// A fact and the value that it had, as a worksheet cites it.
pub data Reading { fact: Fact, value: Value }

pub Reading is Shown {
  fn text(self) -> Text { "{@fact} = {@value}" }
}

pub fn cite(readings: [Reading]) -> Text { readings.map(reading => "{reading}").join(", ") }

// Whatever is being rated. A part is none where there's no such thing, so that a driver who is
// being ranked has no car.
pub data Subject {
  household: read Household,
  driver: read Facts? = none,
  car: read Facts? = none,
  coverage: Str? = none,
  choices: read Facts? = none,
  is_spare_car: Bool? = none,
  incident: read Facts? = none,
  months_ago: Int? = none,
  prior_incidents: Int? = none,
  car_points: read Number? = none,
}

// The value that the subject gives for a fact, or none if it gives none.
pub spec fn Subject.given(self, fact: Fact) -> Value? {
  match fact {
    :household(name) => @household.facts.get(name)
    :driver(name) => if @driver is some(facts) { facts.get(name) } else { none }
    :car(name) => if @car is some(facts) { facts.get(name) } else { none }
    :choice(name) => if @choices is some(facts) { facts.get(name) } else { none }
    :incident(name) => if @incident is some(facts) { facts.get(name) } else { none }
    :coverage => if @coverage is some(name) { :text(name) } else { none }
    :spare_car => if @is_spare_car is some(flag) { :flag(flag) } else { none }
    :car_count => :number(Number.whole(@household.cars.size))
    :driver_count => :number(Number.whole(@household.drivers.size))
    :months_ago => if @months_ago is some(count) { :number(Number.whole(count)) } else { none }
    :prior_incidents => if @prior_incidents is some(count) {
      :number(Number.whole(count))
    } else {
      none
    }
    :car_points => if @car_points is some(points) { :number(points) } else { none }
  }
}

pub fn Subject.read(self, fact: Fact) -> Reading fails Problem {
  claim if succeeds { result.fact == fact and @given(fact) == result.value }
  claim if fails problem { problem == :missing_fact(fact) and @given(fact) is none }

  // So a pattern that's refused for its kind could never have matched.
  claim if succeeds { is_kind_for(result.value, fact) }

  Reading { fact, value: @value_of(fact) else fail :missing_fact(fact) }
}

fn Subject.value_of(self, fact: Fact) -> Value? {
  match fact {
    :household(name) => @household.facts.get(name)
    :driver(name) => (try @driver).get(name)
    :car(name) => (try @car).get(name)
    :choice(name) => (try @choices).get(name)
    :incident(name) => (try @incident).get(name)
    :coverage => :text(try @coverage)
    :spare_car => :flag(try @is_spare_car)
    :car_count => :number(Number.whole(@household.cars.size))
    :driver_count => :number(Number.whole(@household.drivers.size))
    :months_ago => :number(Number.whole(try @months_ago))
    :prior_incidents => :number(Number.whole(try @prior_incidents))
    :car_points => :number(try @car_points)
  }
}
