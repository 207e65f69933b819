// A saved trip as the screens show it, with names in place of ids.
import time { Date }
import ../share/naming { Name }
import ./crew { Crew }
import ./names
import ./rosters { Roster, roster_of }
import ./state { State }

// `change` is what the trip did to their balance, in points, with their guests' parts.
pub data Aboard { key id: Text, name: Name, guests: Int, change: Int }
pub data TripSummary { driver: Aboard, passengers: List<Aboard>, head_count: Int }
pub data SavedTrip { key number: Int, roster: Roster, summary: TripSummary }

pub fn summary(db: State, crew: Crew) -> TripSummary {
  var passengers = crew.passengers.map(id => aboard(db, crew, id))
  names.sort(edit passengers, passenger => passenger.name.shown())
  TripSummary { driver: aboard(db, crew, crew.driver), passengers, head_count: crew.head_count() }
}

fn aboard(db: State, crew: Crew, id: Str) -> Aboard {
  Aboard { id, name: db.name_of(id), guests: crew.guests_of(id), change: crew.effect_on(id) }
}

pub fn saved_on(db: State, day: Date) -> List<SavedTrip> {
  claim are_saved_on(db, day, result)

  db.trips_on(day).map(((number, trip)) => SavedTrip {
    number,
    roster: roster_of(trip.crew),
    summary: summary(db, trip.crew),
  })
}

// These are just that day's trips, each with its own driver.
pub spec fn are_saved_on(db: State, day: Date, shown: [SavedTrip]) -> Bool {
  all_saved = every trip in shown {
    db.trips.row((day, trip.number))?.crew.driver == trip.summary.driver.id
  }

  none_is_missing = every number: Int {
    db.trips.row((day, number)) is none or (any trip in shown { trip.number == number })
  }

  all_saved and none_is_missing
}
