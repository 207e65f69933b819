// Whose turn it is to drive, among one day's riders.
import ../share/suggestion { Reason, Rider, Tie, Turn }
import ./seating

// A complete tie goes to whoever comes first, so pass the riders in the order of their names.
pub fn whose_turn(riders: [Rider]) -> Turn {
  // Everyone gets exactly one seat, and nobody is asked to drive on a day when they aren't riding.
  claim if result is :suggested(cars, _) {
    every rider: Rider {
      cars.map(car => car.driver).count_of(rider) + cars.sum(car => car.passengers.count_of(rider))
        == riders.count_of(rider)
    }
  }

  claim if result is :suggested(cars, _) {
    every car in cars { riders.has(car.driver) }
  }

  // No car is overfilled.
  claim if result is :suggested(cars, _) {
    every car in cars { car.passengers.size < car.driver.seats }
  }

  // No fewer cars would seat everyone.
  claim if result is :suggested(cars, _) {
    every ids: Set<Text> {
      owners = riders.filter(rider => ids.has(rider.id))
      owners.size >= cars.size or owners.sum(rider => rider.seats) < riders.size
    }
  }

  // A group is never left without drivers while its cars could take it. Otherwise it's told how
  // many more seats would do.
  spec offered = riders.sum(rider => rider.seats)
  claim (result is :suggested(_, _)) == (riders.size >= 2 and offered >= riders.size)
  claim (result is :too_few_riders) == (riders.size < 2)
  claim if result is :too_few_seats(missing) { offered + missing == riders.size }

  // Nobody is asked ahead of a passenger who is further behind, or who is level and drove less
  // recently, if there would be enough seats with that passenger's car in place of theirs.
  claim if result is :suggested(cars, _) {
    every car in cars {
      every other in riders {
        is_driving = cars.map(it => it.driver).has(other)
        if not is_driving
            and cars.sum(it => it.driver.seats) - car.driver.seats + other.seats >= riders.size {
          car.driver.balance < other.balance
            or (car.driver.balance == other.balance and not drove_since(car.driver, other))
        }
      }
    }
  }

  // No reason is given unless it's true.
  claim if result is :suggested(cars, reason) {
    if cars.size == 1 {
      is_true_reason(reason, cars[0].driver, riders)
    } else {
      reason is :several_cars
    }
  }

  if riders.size < 2 { return :too_few_riders }
  missing = riders.size - riders.sum(rider => rider.seats)
  if missing > 0 { return :too_few_seats(missing) }

  line = riders.sorted_by(rider => rider.place_in_line())
  (drivers, others) = seating.choose_drivers(line)
  prove every ids: Set<Text> {
    owners = riders.filter(rider => ids.has(rider.id))
    owners.size >= drivers.size or owners.sum(rider => rider.seats) < riders.size
  } by {
    seating.none_have_more_seats(line, 0, drivers.size - 1, ids)
  }

  cars = seating.seat(drivers, others)
  prove every rider in riders { drivers.count_of(rider) > 0 or others.count_of(rider) > 0 }
  prove every rider in riders { drivers.has(rider) or others.has(rider) }
  prove every car in cars { drivers.has(car.driver) }
  prove every driver in drivers { riders.count_of(driver) > 0 }
  prove every car in cars { riders.has(car.driver) }
  prove cars.sum(car => car.driver.seats) == seating.seats_of(drivers)
  if drivers.size != 1 { return :suggested(cars, :several_cars) }
  prove identical(cars[0].driver, drivers[0])
  :suggested(cars, reason_for(drivers[0], line[0], riders))
}

// What each reason tells the riders. That nobody with enough seats is ahead has its own claim.
spec fn is_true_reason(reason: Reason, driver: Rider, riders: [Rider]) -> Bool {
  able = riders.filter(rider => rider.seats >= riders.size)
  level = able.filter(rider => rider.balance == driver.balance)
  alike = level.count(rider => rider.last_drove == driver.last_drove)
  is_first = every rider in riders { driver.place_in_line() <= rider.place_in_line() }
  match reason {
    :only_car => able.size == 1
    :furthest_behind => able.size > 1 and level.size == 1
    :tied(tie, passes_over) => (passes_over or is_first) and match tie {
      :drove_least_recently => level.size > 1 and alike == 1
      :never_drove => alike > 1 and driver.last_drove is none
      :last_drove_on_same_day => alike > 1 and driver.last_drove is not none
    }
    :several_cars => false
  }
}

spec fn drove_since(rider: Rider, other: Rider) -> Bool {
  match (rider.last_drove, other.last_drove) {
    (some(day), some(other_day)) => day.day_number() > other_day.day_number()
    (some(_), none) => true
    (none, _) => false
  }
}

fn reason_for(driver: Rider, first_in_line: Rider, riders: [Rider]) -> Reason {
  proved require riders.has(driver) and driver.seats >= riders.size
  proved require every rider in riders { first_in_line.place_in_line() <= rider.place_in_line() }
  claim is_true_reason(result, driver, riders)

  able = riders.filter(rider => rider.seats >= riders.size)
  if able.size == 1 { return :only_car }
  level = able.filter(rider => rider.balance == driver.balance)
  if level.size == 1 { return :furthest_behind }
  prove level.count(rider => rider.last_drove == driver.last_drove) > 0
  tie: Tie = if level.count(rider => rider.last_drove == driver.last_drove) == 1 {
    :drove_least_recently
  } else if driver.last_drove is none {
    :never_drove
  } else {
    :last_drove_on_same_day
  }

  :tied(tie, driver != first_in_line)
}
