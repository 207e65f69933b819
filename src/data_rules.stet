// What each rule in `State.rules` and `State.invariants` asks of a change. state.tests breaks each
// one on purpose.
import time { Date }
import server/saved_state { Tx }
import ./roles { Role }
import ./state { State }

fn is_coordinator(tx: Tx) -> Bool { tx.role >= Role.coordinator.rank() }

pub fn settings_by_coordinator(before: State, after: State, tx: Tx) -> Bool {
  is_coordinator(tx) or after.settings == before.settings
}

pub fn only_own_row(before: State, after: State, tx: Tx) -> Bool {
  is_coordinator(tx) or after.people.all_changes(before.people, (id, _, _) => id == tx.user_id)
}

pub fn names_differ(before: State, after: State) -> Bool {
  after.people.all_changes(before.people, (id, old_person, new_person) => {
    person = new_person else return true
    had_it = old_person is some(was) and not was.has_left and was.name == person.name
    person.has_left or had_it or not after.is_name_taken(id, person.name)
  })
}

pub fn only_own_seats(before: State, after: State, tx: Tx) -> Bool {
  after.people.all_changes(before.people, (id, old_person, new_person) => {
    id == tx.user_id or old_person?.seats == new_person?.seats
  })
}

pub fn only_own_ticks(before: State, after: State, tx: Tx) -> Bool {
  after.rides.all_changes(before.rides, ((day, id), _, ride) => {
    is_leaving = ride is none and after.people.get(id)?.has_left == true
    (id == tx.user_id or is_leaving) and day >= before.today(tx.now)
  })
}

pub fn recorded_by_driver(before: State, after: State, tx: Tx) -> Bool {
  after.trips.all_changes(before.trips, (_, old_trip, new_trip) => {
    (none, some(trip)) = (old_trip, new_trip) else return true
    trip.crew.driver == tx.user_id or is_coordinator(tx)
  })
}

pub fn recorder_is_true(before: State, after: State, tx: Tx) -> Bool {
  after.trips.all_changes(before.trips, (_, old_trip, new_trip) => {
    trip = new_trip else return true
    match old_trip {
      some(was) => trip.recorded_by == was.recorded_by and trip.recorded_at == was.recorded_at
      none => trip.recorded_by == tx.user_id and trip.recorded_at == tx.now
    }
  })
}

pub fn day_has_come(before: State, after: State, tx: Tx) -> Bool {
  after.trips.all_changes(before.trips, ((day, _), old_trip, _) => {
    old_trip is not none or day <= before.today(tx.now)
  })
}

pub fn day_is_not_too_early(before: State, after: State) -> Bool {
  after.trips.all_changes(
    before.trips,
    ((day, _), old_trip, _) => old_trip is not none or day.year >= 2000,
  )
}

pub fn old_trip_by_coordinator(before: State, after: State, tx: Tx) -> Bool {
  after.trips.all_changes(before.trips, ((day, _), old_trip, _) => {
    if old_trip is not none or is_coordinator(tx) { return true }
    before.today(tx.now).day_number() - day.day_number() <= 14
  })
}

// Otherwise it would inherit that trip's history and reports.
pub fn number_is_new(before: State, after: State) -> Bool {
  after.trips.all_changes(
    before.trips,
    (key, old_trip, _) => old_trip is not none or before.corrections.count_under(key) == 0,
  )
}

pub fn changed_by_coordinator(before: State, after: State, tx: Tx) -> Bool {
  after.trips.all_old_rows(before.trips, _ => is_coordinator(tx))
}

pub fn unticked_leaver_by_coordinator(before: State, after: State, tx: Tx) -> Bool {
  after.trips.all_changes(before.trips, ((day, _), _, new_trip) => {
    trip = new_trip else return true
    is_coordinator(tx)
      or (is_here_or_ticked(before, day, trip.crew.driver)
        and trip.crew.passengers.all(id => is_here_or_ticked(before, day, id)))
  })
}

fn is_here_or_ticked(db: State, day: Date, id: Text) -> Bool {
  db.people.get(id)?.has_left == false or db.rides.has((day, id))
}

pub fn change_is_explained(before: State, after: State, tx: Tx) -> Bool {
  after.trips.all_changes(before.trips, ((day, number), old_trip, new_trip) => {
    was = old_trip else return true
    next = before.corrections.count_under((day, number))
    added = after.corrections.get((day, number, next)) else return false
    added.by == tx.user_id and added.was == was and added.became == new_trip?.crew
  })
}

pub fn correction_is_true(before: State, after: State, tx: Tx) -> Bool {
  after.corrections.all_changes(before.corrections, ((day, number, place), old_row, new_row) => {
    (none, some(added)) = (old_row, new_row) else return true
    was = before.trips.get((day, number)) else return false
    became = after.trips.get((day, number))?.crew
    is_signed = is_coordinator(tx) and added.by == tx.user_id and added.at == tx.now
    is_next = place == before.corrections.count_under((day, number))
    is_signed and is_next and added.was == was and added.became == became and became != was.crew
  })
}

pub fn corrections_are_fixed(before: State, after: State) -> Bool {
  after.corrections.all_old_rows(before.corrections, _ => false)
}

pub fn only_own_reports(before: State, after: State, tx: Tx) -> Bool {
  after.reports.all_changes(
    before.reports,
    ((_, _, author), old_report, new_report) => match new_report {
      some(report) => author == tx.user_id and report.owner == author
      none => old_report?.owner == tx.user_id or is_coordinator(tx)
    },
  )
}

pub fn crews_are_known(before: State, after: State) -> Bool {
  after.trips.all_new_values(before.trips, trip => trip.crew, crew => after.knows(crew))
}

pub fn crews_are_apart(before: State, after: State) -> Bool {
  // At a start every trip counts as new, and the proof needs to see each of them tested.
  if before.trips.size() == 0 { return all_crews_are_apart(after) }

  after.trips.all_changes(before.trips, ((day, number), _, new_trip) => {
    trip = new_trip else return true
    after.is_apart_from_others(day, number, trip.crew)
  })
}

fn all_crews_are_apart(db: State) -> Bool {
  claim result == db.has_nobody_twice()

  for ((day, number), trip) in db.trips.all().to_list() {
    if not db.is_apart_from_others(day, number, trip.crew) { return false }
  }

  true
}

pub fn people_stay(before: State, after: State) -> Bool {
  after.people.all_changes(before.people, (_, _, person) => person is not none)
}
