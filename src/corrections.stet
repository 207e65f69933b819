// A coordinator's corrections to mistaken trips. Every member can read them.
import calls { Edit, Seen }
import time { Date }
import server/backend { Staff, Tx, User }
import ../share/naming { Name }
import ./clashes
import ./crew { Crew }
import ./rosters { Roster, crew_from, roster_of }
import ./state { Correction, Explanation, State, Trip }
import ./summaries { TripSummary, summary }
import ./trip_numbers { Holder }
import ./trips

pub type Change = recorded(TripSummary) | corrected(TripSummary) | removed
pub data Event { by: Name, at: Moment, change: Change, reason: Text? = none }

pub data TripHistory {
  number: Int?,       // None if a later trip has taken it over, along with its reports.
  trip: TripSummary,  // As it is now, or as it was when it was removed.
  is_removed: Bool,
  events: List<Event>,  // Oldest first.
}

export mutation correct(
  _: Staff,
  edit db: State,
  edit tx: Tx,
  day: Date,
  number: Int,
  change: Edit<Roster>,
  reason: Explanation,
) -> Roster {
  // It's accepted exactly when the form is up to date, and has a valid crew that's different,
  // with nobody from another of that day's trips.
  spec asked = asked_for(old db, (day, number), change)
  claim succeeds
    == (asked is some(roster)
      and (old db).trips.row((day, number)) is some(was)
      and roster.is_valid(old db)
      and roster.is_free(old db, day, number)
      and not roster.describes(was.crew))

  claim if succeeds {
    asked is some(roster)
      and db.trips.row((day, number)) is some(saved)
      and roster.describes(saved.crew)
      and result.describes(saved.crew)
  }

  claim if succeeds {
    is_one_correction(old db, db, (day, number), reason)
  } else {
    identical(db, old db)
  }

  trip = saved_trip(db, (day, number))
  crew = crew_from(db, change.over(roster_of(trip.crew)))
  if crew == trip.crew {
    fail calls.invalid("That's how the trip is already recorded.")
  }

  taken = clashes.find(db, day, crew.coworkers(), number).map(clash => clash.names)
  if not taken.is_empty() {
    fail calls.invalid(
      "That would put {taken.join(" and ")} on two trips. Correct the other trip first."
    )
  }

  db.trips.put((day, number), Trip { ..trip, crew })
  add_correction(edit db, tx, (day, number), trip, crew, reason)
  roster_of(crew)
}

// This frees those who were aboard, so that their trip can be recorded afresh.
export mutation remove(
  _: Staff,
  edit db: State,
  edit tx: Tx,
  day: Date,
  number: Int,
  seen: Seen<Roster>,
  reason: Explanation,
) {
  // It's accepted exactly when the trip is still as the coordinator saw it.
  claim succeeds
    == ((old db).trips.row((day, number)) is some(was) and seen.value == roster_of(was.crew))
  claim if succeeds { db.trips.row((day, number)) is none }
  claim if succeeds {
    is_one_correction(old db, db, (day, number), reason)
  } else {
    identical(db, old db)
  }

  trip = saved_trip(db, (day, number))
  seen.check_unchanged(roster_of(trip.crew))
  db.trips.remove((day, number))
  add_correction(edit db, tx, (day, number), trip, none, reason)
}

// What the form asks for, or none if the trip is no longer as it was when the form began.
spec fn asked_for(db: State, key: (Date, Int), change: Edit<Roster>) -> Roster? {
  trip = try db.trips.get(key)
  change.over(roster_of(trip.crew)) catch _ { return none }
}

// Nothing has changed but that trip, and one new correction that gives this reason.
spec fn is_one_correction(
  before: State,
  after: State,
  trip: (Date, Int),
  reason: Explanation,
) -> Bool {
  key = (trip.0, trip.1, before.corrections.count_under(trip))
  after.trips.differs_only_at(before.trips, trip)
    and after.corrections.differs_only_at(before.corrections, key)
    and after.corrections.row(key)?.reason == reason
    and identical(after, State { ..before, trips: after.trips, corrections: after.corrections })
}

// Each trip that a day has had, in the order that they were recorded.
export query history(_: User, db: State, day: Date) -> List<TripHistory> {
  numbers = db.trips.all().under(day).keys().map(key => key.1)
    + db.corrections.all().under(day).keys().map(key => key.1)
  Set.of(numbers).keys().sorted().flat_map(number => histories_of(db, day, number))
}

fn histories_of(db: State, day: Date, number: Int) -> List<TripHistory> {
  var histories = List<TripHistory>()
  holders = trip_numbers.holders(db, (day, number))
  for i, holder in holders {
    histories.push(TripHistory {
      number: if i == holders.size - 1 { number } else { none },
      trip: summary(db, holder.trip.crew),
      is_removed: holder.is_removed,
      events: events_of(db, holder),
    })
  }

  histories
}

fn events_of(db: State, holder: Holder) -> List<Event> {
  first = holder.corrections.first()?.was else holder.trip
  recording = Event {
    by: db.name_of(first.recorded_by),
    at: first.recorded_at,
    change: :recorded(summary(db, first.crew)),
  }

  [recording] + holder.corrections.map(it => Event {
    by: db.name_of(it.by),
    at: it.at,
    change: if it.became is some(crew) { :corrected(summary(db, crew)) } else { :removed },
    reason: it.reason,
  })
}

fn saved_trip(db: State, key: (Date, Int)) -> Trip {
  db.trips.get(key) else fail calls.not_found(trips.missing_message)
}

fn add_correction(
  edit db: State,
  tx: Tx,
  trip: (Date, Int),
  was: Trip,
  became: Crew?,
  reason: Explanation,
) {
  correction = Correction { by: tx.user_id, at: tx.now, reason, was, became }
  db.corrections.insert((trip.0, trip.1, db.corrections.count_under(trip)), correction)
}
