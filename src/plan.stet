// Who is riding on each day, and whose turn it is.
import time { Date }
import server/backend { Now, User }
import ../share/naming { Name }
import ../share/suggestion { Rider, Turn }
import ./access
import ./crew { Crew, Passengers }
import ./ledger { Ledger }
import ./names
import ./rides { Tick }
import ./state { Person, Ride, State }
import ./summaries { SavedTrip }
import ./turn { whose_turn }

// What becomes of a day's waiting riders.
pub type Status =
  | passed
  // `likely` is who will drive instead, if the days before this one go as they're planned.
  // It's empty if that would change nothing.
  | coming(turn: Turn, likely: List<Name>)

pub data Day {
  key date: Date,
  trips: List<SavedTrip>,
  waiting: List<Rider>,  // Those who ticked the day and are on none of its trips, by name.
  status: Status,
  my_tick: Tick,
  may_tick: Bool,
}

pub data Reminder { key date: Date, has_trips: Bool }

pub data Week { today: Date, monday: Date, days: List<Day> }

// What `day_of` promises, and so does each query that shows a day.
pub spec fn Day.is_true(self, db: State, today: Date) -> Bool {
  has_own_figures = every rider in @waiting {
    rider.balance == db.true_balance(rider.id) and db.is_last_drive(rider.id, rider.last_drove)
  }

  has_its_status = match @status {
    :passed => @date < today
    :coming(turn, _) => @date >= today and turn == whose_turn(@waiting)
  }

  // No driver waits for someone who has left, or is passed over for want of a seat for them.
  counts_on_no_leaver =
    @date < today or (every rider in @waiting { db.people.row(rider.id)?.has_left == false })

  are_waiting_on(db, today, @date, @waiting)
    and summaries.are_saved_on(db, @date, @trips)
    and has_own_figures
    and has_its_status
    and counts_on_no_leaver
}

// These are just the people who ticked that day and are on none of its trips, once each, with the
// seats that each offers. Only someone who has left may be missing, and only from a day that hasn't
// passed.
spec fn are_waiting_on(db: State, today: Date, date: Date, riders: [Rider]) -> Bool {
  all_ticked = every rider in riders {
    db.rides.row((date, rider.id)) is some(ride)
      and db.people.row(rider.id) is some(person)
      and not db.has_trip_with(date, rider.id)
      and rider.name == person.to_name()
      and rider.seats == seats_offered(person, ride)
  }

  none_is_missing = every id: Text {
    db.rides.row((date, id)) is none
      or db.has_trip_with(date, id)
      or (date >= today and db.people.row(id)?.has_left == true)
      or (any rider in riders { rider.id == id })
  }

  all_ticked and none_is_missing and riders.all_distinct(rider => rider.id)
}

spec fn seats_offered(person: Person, ride: Ride) -> Int {
  if not ride.offers_car { 0 } else { person.seats else 0 }
}

// With no date, this gives the week of the next day on which the carpool runs.
export query week(user: User, db: State, now: Now, containing: Date?) -> Week {
  claim succeeds and every day in result.days { day.is_true(db, db.today(now)) }

  (today, ledger) = (db.today(now), db.ledger())
  dates = rides.days_of_week(containing else next_running_day(db, today))
  days = dates.filter(date => is_shown(db, date)).map(date => day_of(db, ledger, user, today, date))
  Week { today, monday: dates[0], days }
}

// The first day that still needs a driver.
export query next_trip(user: User, db: State, now: Now) -> Day? {
  claim succeeds and if result is some(day) { day.is_true(db, db.today(now)) }

  (today, ledger) = (db.today(now), db.ledger())
  date =
    try planned_dates(db, today).first_where(date => waiting_on(db, ledger, today, date).size >= 2)
  day_of(db, ledger, user, today, date)
}

// The days in the past week on which two or more are still waiting. A member is reminded of those
// on which they're one of them, and a coordinator of them all.
export query unrecorded_days(user: User, db: State, now: Now) -> List<Reminder> {
  today = db.today(now)
  past = planned_dates(db, today.plus_days(-7) else today).filter(date => date < today)
  past.filter_map(date => {
    waiting = db.rides.all().under(date).keys().filter(((_, id)) => not db.is_aboard(date, id))
    is_for_user = access.is_coordinator(user) or waiting.has((date, user.id))
    if waiting.size < 2 or not is_for_user { return none }
    some(Reminder { date, has_trips: db.trips.count_under(date) > 0 })
  })
}

pub fn day_of(db: State, ledger: Ledger, user: User, today: Date, date: Date) -> Day {
  proved require db.agrees_with(ledger)
  claim result.date == date and result.is_true(db, today)

  // Nobody is asked to drive who left their car at home, or whose car would leave someone behind.
  claim if result.status is :coming(:suggested(cars, _), _) {
    every car in cars {
      db.rides.row((date, car.driver.id))?.offers_car == true
        and (db.people.row(car.driver.id)?.seats else 0) > car.passengers.size
    }
  }

  riders = waiting_on(db, ledger, today, date)
  status: Status = if date < today {
    :passed
  } else {
    suggestion = whose_turn(riders)
    later = whose_turn(waiting_on(db, forecast(db, ledger, today, date), today, date))
    is_same = driver_ids(later) == driver_ids(suggestion)
    :coming(suggestion, if is_same { [] } else { later.cars().map(car => car.driver.name) })
  }

  Day {
    date,
    trips: summaries.saved_on(db, date),
    waiting: riders,
    status,
    my_tick: rides.tick_of(db, date, user.id),
    may_tick: rides.why_closed(db, date, today, user.id) is none,
  }
}

fn driver_ids(turn: Turn) -> List<Text> { turn.cars().map(car => car.driver.id).sorted() }

// Those who have ticked a day and are on none of its trips, by name. Leaving clears someone's
// coming days, but a change of time zone can bring back a day that had passed.
fn waiting_on(db: State, ledger: Ledger, today: Date, date: Date) -> List<Rider> {
  claim are_waiting_on(db, today, date, result)
  claim date < today or (every rider in result { db.people.row(rider.id)?.has_left == false })
  claim every rider in result {
    rider.balance == ledger.balance(rider.id) and rider.last_drove == ledger.last_drove(rider.id)
  }

  ticks = db.rides.all().under(date).to_list()
  prove every (key, _) in ticks { key.0 == date }
  prove every (key, ride) in ticks { db.rides.row((date, key.1)) == ride }
  prove ticks.all_distinct(((key, _)) => key.1)

  ticked = ticks.map((((_, id), ride)) => {
    person = db.person(id)
    Rider {
      id,
      name: person.to_name(),
      seats: if ride.offers_car { person.seats else 0 } else { 0 },
      balance: ledger.balance(id),
      last_drove: ledger.last_drove(id),
    }
  })

  prove ticked.all_distinct(rider => rider.id)
  prove every id: Text {
    db.rides.row((date, id)) is none or (any rider in ticked { rider.id == id })
  }

  aboard = db.aboard_on(date)
  var riders = ticked.filter(rider => {
    not aboard.has(rider.id) and (date < today or db.people.get(rider.id)?.has_left == false)
  })

  prove are_waiting_on(db, today, date, riders)
  names.sort(edit riders, rider => rider.name.shown())
  riders
}

// The ledger as it will be on `date`, if every trip that's suggested until then is made.
fn forecast(db: State, take ledger: Ledger, today: Date, date: Date) -> Ledger {
  for planned in planned_dates(db, today) {
    if planned >= date { break }
    for car in whose_turn(waiting_on(db, ledger, today, planned)).cars() {
      if car.passengers.is_empty() { continue }
      passengers = Passengers.of(Set.of(car.passengers.map(rider => rider.id)))
        else panic("no car is overfilled")
      ledger.add(planned, Crew { driver: car.driver.id, passengers })
    }
  }

  ledger
}

// The days from `first` on that someone has ticked.
fn planned_dates(db: State, first: Date) -> List<Date> {
  var dates = List<Date>()
  for row in db.rides.all().from(first) {
    date = row.key().0
    if dates.last() != date { dates.push(date) }
  }

  dates
}

// A weekend day that has a tick or a trip is shown whatever the settings say.
fn is_shown(db: State, date: Date) -> Bool {
  date.weekday() <= 5
    or db.settings.has_weekends
    or db.trips.count_under(date) > 0
    or db.rides.count_under(date) > 0
}

fn next_running_day(db: State, today: Date) -> Date {
  today.through(today.plus_days(2) else today).first_where(date => is_shown(db, date)) else today
}
