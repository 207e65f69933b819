// Ticking the days on which you need a ride.
import calls
import time { Date }
import server/backend { Tx, User }
import ./state { Ride, State }

pub type Tick = not_riding | riding | riding_without_car

const max_days_ahead = 366

pub fn tick_of(db: State, day: Date, person: Text) -> Tick {
  ride = db.rides.get((day, person)) else return :not_riding
  if ride.offers_car { :riding } else { :riding_without_car }
}

// Returns why someone can't change their tick for this day, or none if they can.
pub fn why_closed(db: State, day: Date, today: Date, person: Text) -> Text? {
  if day < today { return "That day has already passed." }
  if db.is_aboard(day, person) { return "Your trip that day has already been recorded." }
  if day.day_number() - today.day_number() > max_days_ahead {
    return "Days can be ticked up to a year ahead."
  }

  none
}

export mutation set(user: User, edit db: State, edit tx: Tx, day: Date, tick: Tick) {
  // It's accepted from today to a year ahead, until they're on one of that day's trips.
  spec today = (old db).today((old tx).now)
  spec is_in_range = day >= today and day.day_number() - today.day_number() <= 366
  claim succeeds == (is_in_range and not (old db).has_trip_with(day, user.id))

  // It saves what they chose, and touches no other tick.
  claim if succeeds {
    match db.rides.row((day, user.id)) {
      none => tick is :not_riding
      some(ride) => if ride.offers_car { tick is :riding } else { tick is :riding_without_car }
    }
  }

  claim db.rides.differs_only_at((old db).rides, (day, user.id))

  if why_closed(db, day, db.today(tx.now), user.id) is some(reason) { fail calls.invalid(reason) }
  if tick is :not_riding {
    db.rides.remove((day, user.id))
  } else {
    db.rides.put((day, user.id), Ride { offers_car: tick is :riding })
  }
}

// Ticks the weekdays that the user ticked the week before, and returns how many ticks that adds.
export mutation repeat_last_week(user: User, edit db: State, edit tx: Tx, week: Date) -> Int {
  // It changes no tick that's already there, and adds none for someone who is on a trip that day.
  claim every key: (Date, Text) {
    db.rides.row(key) == (old db).rides.row(key)
      or ((old db).rides.row(key) is none and not (old db).has_trip_with(key.0, key.1))
  }

  // Each tick that it adds is as it was seven days before, with the car or without.
  claim every key: (Date, Text) {
    db.rides.row(key) == (old db).rides.row(key)
      or (key.0.plus_days(-7) is some(earlier)
        and db.rides.row(key) == (old db).rides.row((earlier, key.1)))
  }

  today = db.today(tx.now)
  ticks = days_of_week(week).filter_map(day => tick_to_repeat(db, day, today, user.id))
  for (day, ride) in ticks {
    invariant every key: (Date, Text) {
      db.rides.row(key) == (old db).rides.row(key) or (key.0 >= today and key.1 == user.id)
    }

    invariant every key: (Date, Text) {
      db.rides.row(key) == (old db).rides.row(key)
        or ((old db).rides.row(key) is none and not (old db).has_trip_with(key.0, key.1))
    }

    invariant every key: (Date, Text) {
      db.rides.row(key) == (old db).rides.row(key)
        or (key.0.plus_days(-7) is some(earlier)
          and db.rides.row(key) == (old db).rides.row((earlier, key.1)))
    }

    db.rides.put((day, user.id), ride)
  }

  ticks.size
}

fn tick_to_repeat(db: State, day: Date, today: Date, person: Text) -> (Date, Ride)? {
  if why_closed(db, day, today, person) is not none or db.rides.has((day, person)) { return none }
  week_before = try day.plus_days(-7)
  (day, try db.rides.get((week_before, person)))
}

pub fn clear_from(edit db: State, first: Date, person: Text) {
  claim every key: (Date, Text) {
    is_cleared = key.0 >= first and key.1 == person
    db.rides.row(key) == if is_cleared { none } else { (old db).rides.row(key) }
  }

  ticks = db.rides.all().keys()
  for done, (day, rider) in ticks {
    invariant every key: (Date, Text) {
      is_cleared = key.0 >= first and key.1 == person and ticks[..done].has(key)
      db.rides.row(key) == if is_cleared { none } else { (old db).rides.row(key) }
    }

    if rider == person and day >= first { db.rides.remove((day, rider)) }
  }
}

// The days from Monday to Sunday of the week that `day` is in.
pub fn days_of_week(day: Date) -> List<Date> {
  day.monday().through(day.monday().plus_days(6) else day)
}
