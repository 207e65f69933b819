// What a trip's number stands for. Each trip has its own, with one exception.
//
// Earlier releases had one trip a day, and knew it by its day alone. All that they saved has the
// number 0. So if they removed a trip and recorded another, both have held that number, one after
// the other. Its corrections run on from one to the next, and its reports go with the last.
import time { Date }
import ./state { Correction, State, Trip }

// A trip that was removed keeps its number, since its corrections and reports go by that.
pub fn unused(db: State, day: Date) -> Int {
  var number = 1
  while db.trips.has((day, number)) or db.corrections.count_under((day, number)) > 0 { number += 1 }
  number
}

// A trip that has or had a number. `trip` is as it is now, or as it was when it was removed.
pub data Holder { trip: Trip, is_removed: Bool, corrections: List<Correction> }

// They're oldest first, and there can only be several for the number 0.
pub fn holders(db: State, key: (Date, Int)) -> List<Holder> {
  split_at_removals(db.corrections.all().under(key).values(), db.trips.get(key))
}

fn split_at_removals(take corrections: List<Correction>, take current: Trip?) -> List<Holder> {
  var found = List<Holder>(), since_removal = List<Correction>()
  for correction in take corrections {
    removed = if correction.became is none { some(copy correction.was) } else { none }
    since_removal.push(correction)
    if removed is some(trip) {
      found.push(Holder { trip, is_removed: true, corrections: replace(edit since_removal, []) })
    }
  }

  trip = current else return found
  found.push(Holder { trip, is_removed: false, corrections: since_removal })
  found
}
