// One day in full.
import time { Date }
import server/backend { Now, User }
import ../share/naming { Name }
import ../share/suggestion { Rider }
import ./access
import ./names
import ./plan { Day }
import ./roles { Role }
import ./rosters { Roster }
import ./state { State }
import ./trips

// Someone whom the user can put on a trip. `may_be_driver` says whether that can be as its driver.
// If they're already on one that day, `trip` is its number, and only its own form offers them.
pub data Choice { key id: Text, name: Name, seats: Int, may_be_driver: Bool, trip: Int? }

pub data DayInFull {
  day: Day,
  line: List<Rider>,  // The waiting riders, with whoever is furthest behind first.
  choices: List<Choice>,
  may_record: Bool,
  expected: Roster,  // What the form for a new trip begins with.
  refusal: Text?,    // What a member is told in place of the form, if the day is too long ago.
}

export query get(user: User, db: State, now: Now, date: Date) -> DayInFull {
  claim succeeds and result.day.date == date and result.day.is_true(db, db.today(now))
  claim succeeds and is_permutation(result.line, result.day.waiting)
  claim succeeds and are_choices_for(db, user, date, result.choices)

  // A coordinator has a form on every day that can take a trip.
  spec is_in_range = date.year >= 2000 and date <= db.today(now)
  spec anyone_is_free = any id: Text {
    db.people.row(id) is not none and not db.has_trip_with(date, id)
  }

  claim if user.role >= Role.coordinator.rank() and is_in_range and anyone_is_free {
    succeeds and result.may_record
  }

  today = db.today(now)
  day = plan.day_of(db, db.ledger(), user, today, date)
  choices = choices_for(db, user, date)
  has_driver = choices.any(choice => choice.may_be_driver and choice.trip is none)
  is_too_old = not access.may_go_back_to(user, date, today)
  DayInFull {
    line: day.waiting.sorted_by(rider => rider.place_in_line()),
    expected: expected_roster(db, day, user.id),
    day,
    choices,
    may_record: date.year >= trips.first_year and date <= today and has_driver and not is_too_old,
    refusal: if is_too_old and has_driver { trips.too_old_message } else { none },
  }
}

fn expected_roster(db: State, day: Day, my_id: Text) -> Roster {
  // Someone who looks in on other people's day isn't taken for a driver.
  is_onlooker = db.rides.count_under(day.date) > 0 and not db.rides.has((day.date, my_id))
  driver = if is_onlooker or db.is_aboard(day.date, my_id) { "" } else { my_id }
  Roster { driver, came: expected_aboard(day, my_id).map(rider => rider.id) }
}

fn expected_aboard(day: Day, my_id: Text) -> List<Rider> {
  if day.waiting.any(rider => rider.seats >= day.waiting.size) { return day.waiting }
  :coming(turn, _) = day.status else return []
  my_car = turn.cars().first_where(car => car.driver.id == my_id) else return []
  [my_car.driver] + my_car.passengers
}

// These are just the people whom the rules let this user put on a trip that day, as its driver or
// not, each with the trip that they're already on.
spec fn are_choices_for(db: State, user: User, date: Date, choices: [Choice]) -> Bool {
  is_coordinator = user.role >= Role.coordinator.rank()
  are_those_allowed = every id: Text {
    (any choice in choices { choice.id == id })
      == (db.people.row(id) is some(person)
        and (is_coordinator or not person.has_left or db.rides.row((date, id)) is not none))
  }

  are_true = every choice in choices {
    choice.may_be_driver == (is_coordinator or choice.id == user.id) and match choice.trip {
      some(number) => db.trips.row((date, number)) is some(trip) and trip.crew.has(choice.id)
      none => not db.has_trip_with(date, choice.id)
    }
  }

  are_those_allowed and are_true
}

fn choices_for(db: State, user: User, date: Date) -> List<Choice> {
  claim are_choices_for(db, user, date, result)

  people = db.people.all().to_list().filter(((id, _)) => access.may_include(db, user, date, id))
  prove every id: Text {
    db.people.row(id) is none
      or not access.may_include(db, user, date, id)
      or (any it in people { it.0 == id })
  }

  recorded = db.trips_on(date)
  var choices = people.map(((id, person)) => Choice {
    id,
    name: person.to_name(),
    seats: person.seats else 0,
    may_be_driver: access.may_record(user, id),
    trip: recorded.first_where(((_, trip)) => trip.crew.has(id)).map(((number, _)) => number),
  })

  prove are_choices_for(db, user, date, choices)
  names.sort(edit choices, choice => choice.name.shown())
  choices
}
