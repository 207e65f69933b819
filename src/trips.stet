// The two calls that the page makes about trips: listing them, and recording one.
import calls
import fields
import time { Date }
import server/backend { Tx, User }
import ../share/hosting { with_guests }
import ../share/naming { NameCell }
import ./access
import ./clashes
import ./crew { Crew }
import ./names
import ./roles { Role }
import ./rosters { Roster, crew_from }
import ./state { State, Trip }
import ./summaries { Aboard, TripSummary, summary }
import ./trip_numbers

// An earlier year is a slip. Refusing it also bounds the trips that each screen has to add up.
pub const first_year = 2000

pub const too_old_message =
  "That day is more than {access.max_days_back} days ago. Ask a coordinator to record its trip."

pub const missing_message = "There's no such trip. It may have just been removed."

// Its people are as they're shown, each with their guests.
pub data ListedTrip { date: Date, number: Int, driver: NameCell, passengers: Text, head_count: Int }

pub ListedTrip is fields.Fields

export query list(_: User, db: State) -> List<ListedTrip> {
  db.trips.all().to_list().map((((date, number), trip)) => {
    TripSummary { driver, passengers, head_count } = summary(db, trip.crew)
    ListedTrip {
      date,
      number,
      driver: cell_with_guests(driver),
      passengers: passengers.map(it => with_guests(it.name.shown(), it.guests)).join(", "),
      head_count,
    }
  })
}

fn cell_with_guests(host: Aboard) -> NameCell {
  NameCell { text, sort_key } = names.cell(host.name.shown())
  NameCell { text: with_guests(text, host.guests), sort_key: with_guests(sort_key, host.guests) }
}

export mutation record(user: User, edit db: State, edit tx: Tx, day: Date, roster: Roster) {
  // Of two records that have anyone in common, only the first is saved, even if the second is a
  // coordinator's.
  spec is_first = roster.is_free(old db, day, none)
  claim is_first or fails

  // A first record is accepted exactly when it's valid.
  spec today = (old db).today((old tx).now)
  spec is_recent = today.day_number() - day.day_number() <= 14
  spec leavers_ticked = every id: Text {
    if (id == roster.driver or roster.came.has(id)) and (old db).people.row(id)?.has_left == true {
      (old db).rides.row((day, id)) is not none
    }
  }

  spec member_may = roster.driver == user.id and is_recent and leavers_ticked
  spec is_allowed = member_may or user.role >= Role.coordinator.rank()
  spec is_in_range = day.year >= 2000 and day <= today
  claim succeeds == (is_allowed and is_in_range and is_first and roster.is_valid(old db))

  // It saves that crew as a new trip on that day, and changes nothing else.
  spec key = (day, trip_numbers.unused(old db, day))
  claim if succeeds {
    (old db).trips.row(key) is none
      and db.trips.row(key) is some(saved)
      and roster.describes(saved.crew)
  }

  claim db.trips.differs_only_at((old db).trips, key)
  claim identical(db, State { ..old db, trips: db.trips })
  claim if fails { identical(db, old db) }

  if not access.may_record(user, roster.driver) {
    fail calls.forbidden("Only its driver or a coordinator can record a trip.")
  }

  earlier = clashes.find(db, day, [roster.driver] + roster.came, none).map(clash => {
    recorder = db.name_of(clash.trip.recorded_by).shown()
    "{recorder} has already recorded this day's trip for {clash.names}"
  })

  if not earlier.is_empty() {
    fail calls.invalid("{earlier.join(", and ")}, so yours wasn't saved.")
  }

  if day > db.today(tx.now) {
    fail calls.invalid("That day hasn't come yet. Record the trip once you've made it.")
  }

  if not access.may_go_back_to(user, day, db.today(tx.now)) {
    fail calls.forbidden(too_old_message)
  }

  if day.year < first_year {
    fail calls.invalid("Check the year. Trips can be recorded from {first_year} on.")
  }

  crew = crew_from(db, roster)
  check_may_include(db, user, day, crew)
  trip = Trip { crew, recorded_by: user.id, recorded_at: tx.now }
  db.trips.insert((day, trip_numbers.unused(db, day)), trip)
}

fn check_may_include(db: State, user: User, day: Date, crew: Crew) {
  claim succeeds == (every id: Text { not crew.has(id) or access.may_include(db, user, day, id) })

  refused = crew.coworkers().filter(id => not access.may_include(db, user, day, id))
  if refused.is_empty() { return }

  who = names.joined(refused.map(id => db.person(id).name))
  has = if refused.size == 1 { "has" } else { "have" }
  reason = "{who} {has} left the carpool and {has} no tick for that day."
  fail calls.forbidden("{reason} Ask a coordinator to record this trip.")
}
