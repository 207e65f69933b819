// How the screens word days, cars and suggestions.
import locale
import time { Date }
import ../../share/hosting { with_guests }
import ../../share/naming { Name }
import ../../share/suggestion { Carload, Reason, Rider }
import ../../src/summaries { TripSummary }

// As in "Monday, Mar 1".
pub fn day_name(day: Date) -> Text {
  "{locale.date(day, :weekday)}, {locale.date(day, :month_and_day)}"
}

// As in "Mon, Mar 1, 2027".
pub fn dated(day: Date) -> Text { "{locale.date(day, :short_weekday)}, {locale.date(day)}" }

// As in "Ann drove Bo and Cy". Commas keep guests with their host, as in "Ann, with 2 guests, drove
// Bo and 1 guest, and Cy".
pub fn who_drove_whom(trip: TripSummary) -> Text {
  TripSummary { driver, passengers, .. } = trip
  own_guests = if driver.guests == 0 { "" } else { ", with {hosting.counted(driver.guests)}," }
  parties = passengers.map(it => with_guests(it.name.shown(), it.guests))
  whom = if parties.size == 2 and passengers.any(it => it.guests > 0) {
    parties.join(", and ")
  } else {
    locale.list(parties)
  }

  "{driver.name.shown()}{own_guests} drove {whom}"
}

pub fn car(seats: Int?) -> Text {
  match seats {
    none => "Hasn't said if they have a car"
    some(0) => "No car"
    some(count) => "{count} seats"
  }
}

pub fn why(reason: Reason) -> List<Text> {
  var sentences: List<Text> = [set_apart_by(reason)]
  if reason is :tied(_, true) {
    sentences.push("That's among the riders who have enough seats.")
  }

  sentences
}

table set_apart_by(reason: Reason) -> Str {
  :only_car                         => "Nobody else who's riding has enough seats."
  :furthest_behind                  => "Furthest behind of the riders who have enough seats."
  :tied(:drove_least_recently, _)   => "Tied for furthest behind, and drove least recently."
  :tied(:never_drove, _)            => "Tied with others who have never driven, and first by name."
  :tied(:last_drove_on_same_day, _) => "Tied with others who last drove on the same day, and first by name."
  :several_cars                     => "No car holds everyone. These are the fewest that do, with the furthest behind first."
}

pub fn whose_turn(cars: [Carload]) -> Text {
  drivers = cars.map(car => car.driver.name.shown())
  if drivers.size == 1 { "{drivers[0]}'s turn" } else { "{locale.list(drivers)} drive" }
}

pub fn likely(names: [Name]) -> Text {
  drivers = names.map(name => name.shown())
  who = if drivers.size == 1 { "{drivers[0]}'s turn" } else { locale.list(drivers) }
  "Likely {who} by then, if earlier days go as planned"
}

// They come in the order of `waiting`, which is by name.
pub fn passengers_by_name(car: Carload, waiting: [Rider]) -> List<Rider> {
  waiting.filter(rider => car.passengers.has(rider))
}

// As in "Bo and Cy".
pub fn passenger_list(car: Carload, waiting: [Rider]) -> Text {
  locale.list(passengers_by_name(car, waiting).map(rider => rider.name.shown()))
}

// As in "Ann with Bo and Cy".
pub fn who_with_whom(car: Carload, waiting: [Rider]) -> Text {
  if car.passengers.is_empty() { return "{car.driver.name.shown()} driving alone" }
  "{car.driver.name.shown()} with {passenger_list(car, waiting)}"
}

pub fn missing_seats(missing: Int) -> Text { "{missing.with_noun("seat is", "seats are")} missing" }

pub fn too_few_seats(rider_count: Int, missing: Int) -> Text {
  if missing == rider_count {
    "None of the {rider_count} riders has offered a car."
  } else {
    "{rider_count} need a ride, and the offered cars have {rider_count - missing} seats in all."
  }
}

pub fn split(head_count: Int, driver: Str) -> Text {
  "With {head_count} aboard, each owes 1/{head_count} of the trip, and {driver} earns all of it."
}

// `needed` is how many seats a car needs to be of use.
pub fn offer(seats: Int, needed: Int) -> Text {
  if seats == 0 {
    "No car that day"
  } else if seats < needed {
    "Only {seats} seats"
  } else {
    "{seats} seats"
  }
}

pub fn last_drive(day: Date?) -> Text {
  if day is some(date) { "last drove {locale.date(date)}" } else { "has never driven" }
}
