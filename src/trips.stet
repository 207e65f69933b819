// Recording who came, and listing the trips.
import calls
import fields
import time { Date }
import server/backend { Tx, User }
import ../share/hosting { with_guests }
import ../share/leaving
import ../share/units { max_aboard, max_guests }
import ./access
import ./crew { Crew, GuestCount, Guests, Passengers }
import ./names
import ./roles { Role }
import ./state { State, Trip }

// An earlier year is a slip. Refusing it also bounds the trips that each screen has to add up.
pub const first_year = 2000

pub const too_old_message =
  "That day is more than {access.max_days_back} days ago. Ask a coordinator to record its trip."

pub const missing_message = "There's no such trip. It may have just been removed."

// A trip as a form has it. The driver is aboard whether or not `came` lists them.
pub data Roster { driver: Text, came: List<Text>, guests: List<GuestRow> = [] }

// Rows with the same host add up. They have no key, so a form never merges two coordinators'
// changes to them, which could count a guest twice.
pub data GuestRow { host: Text, count: TypedGuests }
pub type TypedGuests = Int where 0 <= it <= max_guests, "Enter from 0 to 13 guests."

// `change` is what the trip did to their balance, in points, with their guests' parts.
pub data Aboard { key id: Text, name: Text, guests: Int, change: Int }
pub data TripSummary { driver: Aboard, passengers: List<Aboard>, head_count: Int }
pub data SavedTrip { key number: Int, roster: Roster, summary: TripSummary }

pub data ListedTrip {
  date: Date,
  number: Int,
  driver: Text,
  sort_name: Text,
  passengers: Text,
  head_count: Int,
}

pub ListedTrip is fields.Fields

export query list(_: User, db: State) -> List<ListedTrip> {
  db.trips.all().to_list().map((((date, number), trip)) => {
    TripSummary { driver, passengers, head_count } = summary(db, trip.crew)
    ListedTrip {
      date,
      number,
      driver: with_guests(driver.name, driver.guests),
      sort_name: with_guests(names.tidy(driver.name), driver.guests),
      passengers: passengers.map(it => with_guests(it.name, it.guests)).join(", "),
      head_count,
    }
  })
}

fn aboard(db: State, crew: Crew, id: Str) -> Aboard {
  Aboard { id, name: db.name_of(id), guests: crew.guests_of(id), change: crew.effect_on(id) }
}

pub fn summary(db: State, crew: Crew) -> TripSummary {
  var passengers = crew.passengers.map(id => aboard(db, crew, id))
  names.sort(edit passengers, passenger => passenger.name)
  TripSummary { driver: aboard(db, crew, crew.driver), passengers, head_count: crew.head_count() }
}

pub fn saved_on(db: State, day: Date) -> List<SavedTrip> {
  claim are_saved_on(db, day, result)

  db.trips_on(day).map(((number, trip)) => SavedTrip {
    number,
    roster: roster_of(trip.crew),
    summary: summary(db, trip.crew),
  })
}

// These are just that day's trips, each with its own driver.
pub spec fn are_saved_on(db: State, day: Date, shown: [SavedTrip]) -> Bool {
  all_saved = every trip in shown {
    db.trips.row((day, trip.number))?.crew.driver == trip.summary.driver.id
  }

  none_is_missing = every number: Int {
    db.trips.row((day, number)) is none or (any trip in shown { trip.number == number })
  }

  all_saved and none_is_missing
}

pub fn roster_of(crew: Crew) -> Roster {
  claim result.describes(crew) and result.came.has(crew.driver)

  Roster {
    driver: crew.driver,
    came: ([crew.driver] + crew.passengers.keys()).sorted(),
    guests: crew.guests
      .map((host, count) => GuestRow { host, count })
      .sorted_by(row => row.host[..]),
  }
}

fn Roster.has(self, id: Text) -> Bool { id == @driver or @came.has(id) }

// Nobody on it is on any of that day's trips, apart from the one that it's to replace.
pub spec fn Roster.is_free(self, db: State, day: Date, replacing: Int?) -> Bool {
  every number: Int {
    if number != replacing and db.trips.row((day, number)) is some(trip) {
      every id: Text { not (trip.crew.has(id) and (id == @driver or @came.has(id))) }
    }
  }
}

// A saved trip that has some of a roster's people. `names` lists those.
pub data Clash { trip: Trip, names: Text }

pub fn clashes(db: State, day: Date, roster: Roster, replacing: Int?) -> List<Clash> {
  claim result.is_empty() == roster.is_free(db, day, replacing)

  others = db.trips_on(day).filter(((number, _)) => number != replacing)
  others.filter(((_, trip)) => roster.overlaps(trip.crew)).map(((_, trip)) => {
    in_common = roster_of(trip.crew).came.filter(id => roster.has(id))
    Clash { trip, names: joined_names(in_common.map(id => db.name_of(id))) }
  })
}

fn Roster.overlaps(self, crew: Crew) -> Bool {
  claim result == (any id: Text { crew.has(id) and (id == @driver or @came.has(id)) })

  crew.has(@driver) or @came.any(id => crew.has(id))
}

fn joined_names(take people: List<Text>) -> Text {
  names.sort(edit people, name => name)
  people.join(" and ")
}

pub spec fn Roster.describes(self, crew: Crew) -> Bool {
  crew.driver == @driver
    and (every id: Text { crew.passengers.has(id) == (id != @driver and @came.has(id)) })
    and (every id: Text { crew.guests_of(id) == guests_of(@guests, id) })
}

spec fn guests_of(rows: [GuestRow], host: Text) -> Int {
  rows.sum(row => if row.host == host { Int(row.count) } else { 0 })
}

// Everyone on it is in the carpool, and each guest's host is aboard. It has at least one coworker
// besides the driver, and at most 15 are aboard with the driver and the guests.
pub spec fn Roster.is_valid(self, db: State) -> Bool {
  coworkers = Set.of(@came).size - Int(@came.has(@driver))
  db.people.row(@driver) is not none
    and (every id in @came { db.people.row(id) is not none })
    and (every row in @guests { row.count == 0 or row.host == @driver or @came.has(row.host) })
    and 1 <= coworkers
    and 1 + coworkers + @guests.sum(row => row.count) <= 15
}

pub fn crew_from(db: State, roster: Roster) -> Crew {
  claim succeeds == roster.is_valid(db)
  claim if succeeds { roster.describes(result) }

  if not db.people.has(roster.driver) { fail calls.invalid("Choose who drove.", field: "driver") }
  if not roster.came.all(id => db.people.has(id)) {
    fail calls.invalid("One of those people isn't in the carpool.")
  }

  var others = Set.of(roster.came)
  others.swap_remove(roster.driver)
  passengers =
    Passengers.of(others) else fail calls.invalid("Tick from 1 to 14 people besides the driver.")

  // This comes first, so that a huge request leaves only a few hosts to look for.
  head_count = 1 + passengers.size + roster.guests.sum(row => Int(row.count))
  if head_count > max_aboard {
    fail calls.invalid("That's {head_count} aboard with the guests, and a trip has at most 15.")
  }

  if roster.guests.any(row => row.count > 0 and not roster.has(row.host)) {
    fail calls.invalid("A guest's host has to be aboard.")
  }

  Crew { driver: roster.driver, passengers, guests: by_host(roster.guests) }
}

fn by_host(rows: [GuestRow]) -> Guests {
  claim every id: Text { (result.get(id) else 0) == guests_of(rows, id) }

  var guests: Guests = Map()
  for GuestRow { host, count } in rows {
    if count > 0 { guests[host] = GuestCount((guests.get(host) else 0) + count) }
  }

  guests
}

export mutation record(user: User, edit db: State, edit tx: Tx, day: Date, roster: Roster) {
  // Of two records that have anyone in common, only the first is saved, even if the second is a
  // coordinator's.
  spec is_first = roster.is_free(old db, day, none)
  claim is_first or fails

  // A first record is accepted exactly when it's valid.
  spec today = (old db).today((old tx).now)
  spec is_recent = today.day_number() - day.day_number() <= 14
  spec leavers_ticked = every id: Text {
    if (id == roster.driver or roster.came.has(id)) and (old db).people.row(id)?.has_left == true {
      (old db).rides.row((day, id)) is not none
    }
  }

  spec member_may = roster.driver == user.id and is_recent and leavers_ticked
  spec is_allowed = member_may or user.role >= Role.coordinator.rank()
  spec is_in_range = day.year >= 2000 and day <= today
  claim succeeds == (is_allowed and is_in_range and is_first and roster.is_valid(old db))

  // It saves that crew as a new trip on that day, and changes nothing else.
  spec key = (day, unused_number(old db, day))
  claim if succeeds {
    (old db).trips.row(key) is none
      and db.trips.row(key) is some(saved)
      and roster.describes(saved.crew)
  }

  claim db.trips.differs_only_at((old db).trips, key)
  claim identical(db, State { ..old db, trips: db.trips })
  claim if fails { identical(db, old db) }

  if not access.may_record(user, roster.driver) {
    fail calls.forbidden("Only its driver or a coordinator can record a trip.")
  }

  earlier = clashes(db, day, roster, none).map(clash => {
    "{db.name_of(clash.trip.recorded_by)} has already recorded this day's trip for {clash.names}"
  })

  if not earlier.is_empty() {
    fail calls.invalid("{earlier.join(", and ")}, so yours wasn't saved.")
  }

  if day > db.today(tx.now) {
    fail calls.invalid("That day hasn't come yet. Record the trip once you've made it.")
  }

  if not access.may_go_back_to(user, day, db.today(tx.now)) {
    fail calls.forbidden(too_old_message)
  }

  if day.year < first_year {
    fail calls.invalid("Check the year. Trips can be recorded from {first_year} on.")
  }

  crew = crew_from(db, roster)
  check_may_include(db, user, day, crew)
  trip = Trip { crew, recorded_by: user.id, recorded_at: tx.now }
  db.trips.insert((day, unused_number(db, day)), trip)
}

// A trip that was removed keeps its number, since its corrections and reports go by that.
fn unused_number(db: State, day: Date) -> Int {
  var number = 1
  while db.trips.has((day, number)) or db.corrections.count_under((day, number)) > 0 { number += 1 }
  number
}

fn check_may_include(db: State, user: User, day: Date, crew: Crew) {
  claim succeeds == (every id: Text { not crew.has(id) or access.may_include(db, user, day, id) })

  refused = roster_of(crew).came.filter(id => not access.may_include(db, user, day, id))
  if refused.is_empty() { return }

  who = joined_names(refused.map(id => Text(leaving.without_note(db.name_of(id)))))
  has = if refused.size == 1 { "has" } else { "have" }
  reason = "{who} {has} left the carpool and {has} no tick for that day."
  fail calls.forbidden("{reason} Ask a coordinator to record this trip.")
}
