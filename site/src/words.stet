// How the screens word days and suggestions.
import locale
import time { Date }
import ../../src/turn { Reason }

// As in "Monday, Mar 1".
pub fn day_name(day: Date) -> Text {
  "{locale.date(day, :weekday)}, {locale.date(day, :month_and_day)}"
}

pub table why(reason: Reason) -> Str {
  :only_car             => "Nobody else who's riding has enough seats."
  :furthest_behind      => "Furthest behind of the riders who have enough seats."
  :drove_least_recently => "Tied for furthest behind, and drove least recently."
  :first_by_name        => "Tied with others who have never driven, and first by name."
}

pub fn no_car_fits(rider_count: Int, most_seats: Int) -> Text {
  if most_seats == 0 {
    "None of the {rider_count} riders has offered a car."
  } else {
    "{rider_count} are riding, and the largest car has {most_seats} seats."
  }
}
