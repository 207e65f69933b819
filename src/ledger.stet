// Everyone's balance, and when they last drove. None of it is saved. It's worked out from the trips
// each time, so a correction can't leave anything behind.
import time { Date }
import ../share/units { points_per_trip }
import ./crew { Crew }

pub data DatedCrew { day: Date, crew: Crew }

pub type Ledger { balances: Map<Text, Int> = Map(), last_drives: Map<Text, Date> = Map() }
  // Everyone's balances add up to zero.
  claim @balances.values().sum() == 0

pub fn Ledger.of(trips: [DatedCrew]) -> Ledger {
  claim result.has_balances_of(trips)
  claim result.has_last_drives_of(trips)

  var ledger = Ledger {}
  for done, trip in trips {
    invariant ledger.has_balances_of(trips[..done])
    invariant ledger.has_last_drives_of(trips[..done])

    ledger.add(trip.day, trip.crew)
  }

  ledger
}

// A balance comes from the trips that its owner was on, and from no others.
spec fn Ledger.has_balances_of(self, trips: [DatedCrew]) -> Bool {
  every person: Text {
    @balance(person)
      == trips.filter(trip => trip.crew.has(person)).sum(trip => trip.crew.effect_on(person))
  }
}

// Someone's last drive is the latest of the trips that they drove.
spec fn Ledger.has_last_drives_of(self, trips: [DatedCrew]) -> Bool {
  none_is_later = every trip in trips {
    @last_drove(trip.crew.driver) is some(last) and last >= trip.day
  }

  each_happened = every person: Text {
    if @last_drove(person) is some(last) {
      any trip in trips { trip.crew.driver == person and trip.day == last }
    }
  }

  none_is_later and each_happened
}

// This is in points, and is below zero for someone who is behind.
pub fn Ledger.balance(self, person: Str) -> Int { @balances.get(person) else 0 }

pub fn Ledger.last_drove(self, person: Str) -> Date? { @last_drives.get(person) }

// Trips may be added in any order.
pub fn Ledger.add(edit self, day: Date, crew: Crew) {
  claim every person: Text {
    @balance(person) == (old self).balance(person) + crew.effect_on(person)
  }

  // Only the driver's last drive moves, and only forward.
  claim @last_drove(crew.driver) == match (old self).last_drove(crew.driver) {
    some(last) if last > day => last
    else => day
  }

  claim every person: Text {
    person == crew.driver or @last_drove(person) == (old self).last_drove(person)
  }

  share = crew.share()
  for passenger in crew.passengers {
    invariant @balances.values().sum() == -share * (crew.passengers.size - _rest.size())
    invariant every person: Text {
      charged = if crew.passengers.has(person) and not _rest.has(person) { share } else { 0 }
      (@balances.get(person) else 0) == (old self).balance(person) - charged
    }

    @balances.get_or_insert(passenger, 0) -= share
  }

  spec without_guests = @balances
  for host, count in crew.guests {
    invariant @balances.values().sum()
      == -share * (crew.head_count() - 1 - _rest.entry_list().sum(it => it.value))
    invariant every person: Text {
      charged = if _rest.has(person) { 0 } else { share * crew.guests_of(person) }
      (@balances.get(person) else 0) == (without_guests.get(person) else 0) - charged
    }

    @balances.get_or_insert(host, 0) -= share * count
  }

  @balances.get_or_insert(crew.driver, 0) += points_per_trip - share

  if @last_drives.get(crew.driver) is some(last) and last > day { return }
  @last_drives[crew.driver] = day
}
