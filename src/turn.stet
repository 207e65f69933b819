// Whose turn it is to drive, among one day's riders.
import time { Date }

// `seats` is how many they offer that day, and `balance` is in points.
pub data Rider { key id: Text, name: Text, seats: Int, balance: Int, last_drove: Date? }

// What set the suggested driver apart from the others who have enough seats.
pub type Reason = only_car | furthest_behind | drove_least_recently | first_by_name

pub type Turn =
  | too_few_riders
  | no_car_fits(most_seats: Int)
  | suggested(driver: Rider, reason: Reason)

pub fn Turn.driver(self) -> Rider? {
  if self is :suggested(driver, _) { driver } else { none }
}

// A complete tie goes to whoever comes first, so pass the riders in the order of their names.
pub fn whose_turn(riders: [Rider]) -> Turn {
  // Nobody is left without a seat, or asked to drive on a day when they aren't riding.
  claim if result is :suggested(chosen, _) { riders.has(chosen) and chosen.seats >= riders.size }

  // A group is never left without a driver while one of them could take it.
  claim (result is :suggested(_, _))
    == (riders.size >= 2 and (any rider in riders { rider.seats >= riders.size }))

  // Nobody is asked ahead of someone who has the seats and is further behind, or who is level and
  // drove less recently.
  claim if result is :suggested(chosen, _) {
    every other in riders {
      if other.seats >= riders.size {
        chosen.balance < other.balance
          or (chosen.balance == other.balance and not drove_since(chosen, other))
      }
    }
  }

  // It's never said that they have the only car, or are furthest behind, unless that's so.
  claim if result is :suggested(chosen, reason) {
    cars = riders.count(rider => rider.seats >= riders.size)
    level = riders.count(rider => rider.seats >= riders.size and rider.balance == chosen.balance)
    (reason is :only_car) == (cars == 1)
      and (reason is :furthest_behind) == (cars > 1 and level == 1)
  }

  if riders.size < 2 { return :too_few_riders }
  able = riders.filter(rider => rider.seats >= riders.size)
  driver =
    first_in_line(able) else return :no_car_fits(riders.map(rider => rider.seats).max() else 0)
  :suggested(driver, reason_for(driver, able))
}

spec fn drove_since(rider: Rider, other: Rider) -> Bool {
  match (rider.last_drove, other.last_drove) {
    (some(day), some(other_day)) => day.day_number() > other_day.day_number()
    (some(_), none) => true
    (none, _) => false
  }
}

// The lowest of these drives next.
pub fn Rider.place_in_line(self) -> (Int, Int) {
  (@balance, if @last_drove is some(day) { day.day_number() } else { Int.min_value() })
}

fn first_in_line(riders: [Rider]) -> Rider? { riders.min_by(rider => rider.place_in_line()) }

fn reason_for(driver: Rider, able: [Rider]) -> Reason {
  if able.size == 1 { return :only_car }
  level = able.filter(rider => rider.balance == driver.balance)
  if level.size == 1 { return :furthest_behind }
  if level.count(rider => rider.last_drove == driver.last_drove) == 1 {
    :drove_least_recently
  } else {
    :first_by_name
  }
}
