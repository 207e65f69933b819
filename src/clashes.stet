// Finding who is already on one of a day's trips, since nobody may be on two.
import time { Date }
import ./names
import ./state { State, Trip }

// A saved trip that has some of the people who were asked about. `names` lists those.
pub data Clash { trip: Trip, names: Text }

// `replacing` is the number of a trip that doesn't count, since it's the one being corrected.
pub fn find(db: State, day: Date, people: [Text], replacing: Int?) -> List<Clash> {
  claim result.is_empty() == (every number: Int {
    if number != replacing and db.trips.row((day, number)) is some(trip) {
      every id: Text { not (trip.crew.has(id) and people.has(id)) }
    }
  })

  others = db.trips_on(day).filter(((number, _)) => number != replacing)
  others.filter(((_, trip)) => people.any(id => trip.crew.has(id))).map(((_, trip)) => {
    in_common = trip.crew.coworkers().filter(id => people.has(id))
    Clash { trip, names: names.joined(in_common.map(id => db.name_of(id).shown())) }
  })
}
