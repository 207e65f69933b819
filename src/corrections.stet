// A coordinator's corrections to mistaken trips. Every member can read them.
import calls { Edit, Seen }
import time { Date }
import server/backend { Staff, Tx, User }
import ./crew { Crew }
import ./state { Correction, Explanation, State, Trip }
import ./trips { Roster, TripSummary, crew_from, roster_of, summary }

pub type Change = recorded(TripSummary) | corrected(TripSummary) | removed
pub data Event { by: Text, at: Moment, change: Change, reason: Text? = none }

export mutation correct(
  _: Staff,
  edit db: State,
  edit tx: Tx,
  day: Date,
  change: Edit<Roster>,
  reason: Explanation,
) -> Roster {
  trip = saved_trip(db, day)
  crew = crew_from(db, change.over(roster_of(trip.crew)))
  if crew == trip.crew {
    fail calls.invalid("That's how the trip is already recorded.")
  }

  db.trips.put(day, Trip { ..trip, crew })
  add_correction(edit db, tx, day, trip, crew, reason)
  roster_of(crew)
}

// This frees the day, so that its trip can be recorded afresh.
export mutation remove(
  _: Staff,
  edit db: State,
  edit tx: Tx,
  day: Date,
  seen: Seen<Roster>,
  reason: Explanation,
) {
  trip = saved_trip(db, day)
  seen.check_unchanged(roster_of(trip.crew))
  db.trips.remove(day)
  add_correction(edit db, tx, day, trip, none, reason)
}

// All that has been recorded for a day, oldest first.
export query history(_: User, db: State, day: Date) -> List<Event> {
  var events = List<Event>(), is_new_trip = true
  for Correction { by, at, reason, was, became } in db.corrections.all().under(day).values() {
    if is_new_trip { events.push(recording_of(db, was)) }
    change: Change = if became is some(crew) { :corrected(summary(db, crew)) } else { :removed }
    events.push(Event { by: db.name_of(by), at, change, reason })
    is_new_trip = became is none
  }

  if is_new_trip and db.trips.get(day) is some(trip) { events.push(recording_of(db, trip)) }
  events
}

fn recording_of(db: State, trip: Trip) -> Event {
  Event {
    by: db.name_of(trip.recorded_by),
    at: trip.recorded_at,
    change: :recorded(summary(db, trip.crew)),
  }
}

fn saved_trip(db: State, day: Date) -> Trip {
  db.trips.get(day)
    else fail calls.not_found("That day has no trip. It may have just been removed.")
}

fn add_correction(
  edit db: State,
  tx: Tx,
  day: Date,
  was: Trip,
  became: Crew?,
  reason: Explanation,
) {
  correction = Correction { by: tx.user_id, at: tx.now, reason, was, became }
  db.corrections.insert((day, db.corrections.count_under(day)), correction)
}
