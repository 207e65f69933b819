// A trip as a form has it, and turning that into a crew that can be saved.
import calls
import time { Date }
import ../share/units { max_aboard, max_guests }
import ./crew { Crew, GuestCount, Guests, Passengers }
import ./state { State }

// The driver is aboard whether or not `came` lists them.
pub data Roster { driver: Text, came: List<Text>, guests: List<GuestRow> = [] }

// Rows with the same host add up. They have no key, so a form never merges two coordinators'
// changes to them, which could count a guest twice.
pub data GuestRow { host: Text, count: TypedGuests }
pub type TypedGuests = Int where 0 <= it <= max_guests, "Enter from 0 to 13 guests."

pub fn roster_of(crew: Crew) -> Roster {
  claim result.describes(crew) and result.came.has(crew.driver)

  Roster {
    driver: crew.driver,
    came: crew.coworkers(),
    guests: crew.guests
      .map((host, count) => GuestRow { host, count })
      .sorted_by(row => row.host[..]),
  }
}

fn Roster.has(self, id: Text) -> Bool { id == @driver or @came.has(id) }

pub spec fn Roster.describes(self, crew: Crew) -> Bool {
  crew.driver == @driver
    and (every id: Text { crew.passengers.has(id) == (id != @driver and @came.has(id)) })
    and (every id: Text { crew.guests_of(id) == guests_of(@guests, id) })
}

spec fn guests_of(rows: [GuestRow], host: Text) -> Int {
  rows.sum(row => if row.host == host { Int(row.count) } else { 0 })
}

// Everyone on it is in the carpool, and each guest's host is aboard. It has at least one coworker
// besides the driver, and at most 15 are aboard with the driver and the guests.
pub spec fn Roster.is_valid(self, db: State) -> Bool {
  coworkers = Set.of(@came).size - Int(@came.has(@driver))
  db.people.row(@driver) is not none
    and (every id in @came { db.people.row(id) is not none })
    and (every row in @guests { row.count == 0 or row.host == @driver or @came.has(row.host) })
    and 1 <= coworkers
    and 1 + coworkers + @guests.sum(row => row.count) <= 15
}

// Nobody on it is on any of that day's trips, apart from the one that it's to replace.
pub spec fn Roster.is_free(self, db: State, day: Date, replacing: Int?) -> Bool {
  every number: Int {
    if number != replacing and db.trips.row((day, number)) is some(trip) {
      every id: Text { not (trip.crew.has(id) and (id == @driver or @came.has(id))) }
    }
  }
}

pub fn crew_from(db: State, roster: Roster) -> Crew {
  claim succeeds == roster.is_valid(db)
  claim if succeeds { roster.describes(result) }
  claim if succeeds { db.knows(result) }

  if not db.people.has(roster.driver) { fail calls.invalid("Choose who drove.", field: "driver") }
  if not roster.came.all(id => db.people.has(id)) {
    fail calls.invalid("One of those people isn't in the carpool.")
  }

  var others = Set.of(roster.came)
  others.swap_remove(roster.driver)
  passengers =
    Passengers.of(others) else fail calls.invalid("Tick from 1 to 14 people besides the driver.")

  // This comes first, so that a huge request leaves only a few hosts to look for.
  head_count = 1 + passengers.size + roster.guests.sum(row => Int(row.count))
  if head_count > max_aboard {
    fail calls.invalid("That's {head_count} aboard with the guests, and a trip has at most 15.")
  }

  if roster.guests.any(row => row.count > 0 and not roster.has(row.host)) {
    fail calls.invalid("A guest's host has to be aboard.")
  }

  Crew { driver: roster.driver, passengers, guests: by_host(roster.guests) }
}

fn by_host(rows: [GuestRow]) -> Guests {
  claim every id: Text { (result.get(id) else 0) == guests_of(rows, id) }

  var guests: Guests = Map()
  for GuestRow { host, count } in rows {
    if count > 0 { guests[host] = GuestCount((guests.get(host) else 0) + count) }
  }

  guests
}
