// How the screens word days, cars and suggestions.
import locale
import time { Date }
import ../../src/trips { TripSummary }
import ../../src/turn { Reason }

// As in "Monday, Mar 1".
pub fn day_name(day: Date) -> Text {
  "{locale.date(day, :weekday)}, {locale.date(day, :month_and_day)}"
}

// As in "Mon, Mar 1, 2027".
pub fn dated(day: Date) -> Text { "{locale.date(day, :short_weekday)}, {locale.date(day)}" }

// As in "Ann drove Bo and Cy".
pub fn who_drove_whom(trip: TripSummary) -> Text {
  "{trip.driver.name} drove {locale.list(trip.passengers.map(passenger => passenger.name))}"
}

pub fn car(seats: Int?) -> Text {
  match seats {
    none => "Hasn't said if they have a car"
    some(0) => "No car"
    some(count) => "{count} seats"
  }
}

pub table why(reason: Reason) -> Str {
  :only_car             => "Nobody else who's riding has enough seats."
  :furthest_behind      => "Furthest behind of the riders who have enough seats."
  :drove_least_recently => "Tied for furthest behind, and drove least recently."
  :first_by_name        => "Tied with others who have never driven, and first by name."
}

pub fn no_car_fits(rider_count: Int, most_seats: Int) -> Text {
  if most_seats == 0 {
    "None of the {rider_count} riders has offered a car."
  } else {
    "{rider_count} are riding, and the largest car has {most_seats} seats."
  }
}

pub fn split(head_count: Int, driver: Str) -> Text {
  "With {head_count} aboard, each owes 1/{head_count} of the trip, and {driver} earns all of it."
}

pub fn offer(seats: Int, rider_count: Int) -> Text {
  if seats == 0 {
    "No car that day"
  } else if seats < rider_count {
    "Only {seats} seats"
  } else {
    "{seats} seats"
  }
}

pub fn last_drive(day: Date?) -> Text {
  if day is some(date) { "last drove {locale.date(date)}" } else { "has never driven" }
}
