// One day in full.
import time { Date }
import server/backend { Now, User }
import ./access
import ./names
import ./plan { Day }
import ./state { State }
import ./trips
import ./turn { Rider }

// Someone whom the user can put on a trip. `may_be_driver` says whether that can be as its driver.
pub data Choice { key id: Text, name: Text, seats: Int, has_left: Bool, may_be_driver: Bool }

pub data DayInFull {
  day: Day,
  line: List<Rider>,  // The waiting riders, with whoever is furthest behind first.
  choices: List<Choice>,
  may_record: Bool,
  refusal: Text?,  // What a member is told in place of the form, if the day is too long ago.
}

export query get(user: User, db: State, now: Now, date: Date) -> DayInFull {
  claim succeeds and result.day.date == date and result.day.is_true(db, db.today(now))
  claim succeeds and is_permutation(result.line, result.day.waiting)

  today = db.today(now)
  day = plan.day_of(db, db.ledger(), user, today, date)
  (has_trip, is_too_old) =
    (db.trips.count_under(date) > 0, not access.may_go_back_to(user, date, today))
  DayInFull {
    line: day.waiting.sorted_by(rider => rider.place_in_line()),
    day,
    choices: choices_for(db, user, date),
    may_record: date.year >= trips.first_year and date <= today and not has_trip and not is_too_old,
    refusal: if is_too_old and not has_trip { trips.too_old_message } else { none },
  }
}

fn choices_for(db: State, user: User, date: Date) -> List<Choice> {
  people = db.people.all().to_list().filter(((id, _)) => {
    access.may_include(db, user, date, id) and (db.is_listed(id) or db.rides.has((date, id)))
  })

  var choices = people.map(((id, person)) => Choice {
    id,
    name: person.shown_name(),
    seats: person.seats else 0,
    has_left: person.has_left,
    may_be_driver: access.may_record(user, id),
  })

  names.sort(edit choices, choice => choice.name)
  choices
}
