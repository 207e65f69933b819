// Ticking the days on which you need a ride.
import calls
import time { Date }
import server/backend { Tx, User }
import ./state { Ride, State }

pub type Tick = not_riding | riding | riding_without_car

const max_days_ahead = 366

pub fn tick_of(db: State, day: Date, person: Text) -> Tick {
  ride = db.rides.get((day, person)) else return :not_riding
  if ride.offers_car { :riding } else { :riding_without_car }
}

// Returns why nobody can change their tick for this day, or none if they can.
pub fn why_closed(db: State, day: Date, today: Date) -> Text? {
  if day < today { return "That day has already passed." }
  if db.trips.has(day) { return "That day's trip has already been recorded." }
  if day.day_number() - today.day_number() > max_days_ahead {
    return "Days can be ticked up to a year ahead."
  }

  none
}

export mutation set(user: User, edit db: State, edit tx: Tx, day: Date, tick: Tick) {
  if why_closed(db, day, db.today(tx.now)) is some(reason) { fail calls.invalid(reason) }
  if tick is :not_riding {
    db.rides.remove((day, user.id))
  } else {
    db.rides.put((day, user.id), Ride { offers_car: tick is :riding })
  }
}

// Ticks the weekdays that the user ticked the week before, and returns how many ticks that adds.
export mutation repeat_last_week(user: User, edit db: State, edit tx: Tx, week: Date) -> Int {
  today = db.today(tx.now)
  var added = 0
  for day in days_of_week(week) {
    if why_closed(db, day, today) is not none or db.rides.has((day, user.id)) { continue }
    if day.plus_days(-7) is some(earlier) and db.rides.has((earlier, user.id)) {
      db.rides.put((day, user.id), Ride { offers_car: true })
      added += 1
    }
  }

  added
}

// The days from Monday to Sunday of the week that `day` is in.
pub fn days_of_week(day: Date) -> List<Date> {
  day.monday().through(day.monday().plus_days(6) else day)
}
