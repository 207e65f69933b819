// What a suggestion is made of. src/turn.stet works one out, and the page draws it.
import time { Date }
import ./naming { Name }

// `seats` is how many they offer that day, and `balance` is in points.
pub data Rider { key id: Text, name: Name, seats: Size, balance: Int, last_drove: Date? }

// The lowest of these drives next.
pub fn Rider.place_in_line(self) -> (Int, Int) {
  (@balance, if @last_drove is some(day) { day.day_number() } else { Int.min_value() })
}

// One suggested car. Its passengers are in line order. With none, it isn't a trip.
pub data Carload { driver: Rider, passengers: List<Rider> }

pub fn Carload.has_room(self) -> Bool { @passengers.size + 1 < @driver.seats }

// What set a single driver apart from the others who have enough seats, or else `several_cars`.
pub type Reason =
  | only_car
  | furthest_behind
  | tied(tie: Tie, passes_over: Bool)  // It passes over anyone ahead in line with too few seats.
  | several_cars

// The last two are settled by name.
pub type Tie = drove_least_recently | never_drove | last_drove_on_same_day

pub type Turn =
  | too_few_riders
  | too_few_seats(missing: Int)
  | suggested(cars: List<Carload>, reason: Reason)  // The drivers are in line order.

pub fn Turn.cars(self) -> List<Carload> {
  if self is :suggested(cars, _) { cars } else { [] }
}
