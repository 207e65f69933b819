// Choosing the fewest cars that hold a line of riders, and seating everyone in them.
import ../share/suggestion { Carload, Rider }

// Goes down the line, and takes each car unless the fewest cars could then no longer seat everyone.
// Returns the drivers and the others, both in line order.
pub fn choose_drivers(line: [Rider]) -> (List<Rider>, List<Rider>) {
  proved require is_in_order(line) and seats_of(line) >= line.size > 0
  claim every rider: Rider {
    result.0.count_of(rider) + result.1.count_of(rider) == line.count_of(rider)
  }

  claim result.0.size + result.1.size == line.size
  claim seats_of(result.0) >= line.size and (every driver in result.0 { driver.seats > 0 })
  claim most_seats(line, 0, result.0.size - 1) < line.size
  claim none_could_swap(result.0, result.1, line.size - seats_of(result.0))

  most = most_seats_table(line)
  var drivers = List<Rider>(), others = List<Rider>(), seats = 0, cars_left = most.size - 1
  for at, rider in line {
    invariant every it: Rider {
      drivers.count_of(it) + others.count_of(it) == line[..at].count_of(it)
    }

    invariant drivers.size + others.size == at and seats == seats_of(drivers)
    invariant every driver in drivers { driver.seats > 0 }
    invariant cars_left >= 0 and drivers.size + cars_left == most.size - 1

    // The cars that are left can still seat everyone, and one fewer couldn't, even with the help of
    // a car that was passed over.
    invariant seats + most_seats(line, at, cars_left) >= line.size
    invariant cars_left == 0 or seats + most_seats(line, at, cars_left - 1) < line.size
    invariant every other in others {
      cars_left == 0 or seats + other.seats + most_seats(line, at, cars_left - 1) < line.size
    }

    invariant none_could_swap(drivers, others, line.size - seats - most_seats(line, at, cars_left))
    invariant every driver in drivers {
      every later in at..line.size { driver.place_in_line() <= line[later].place_in_line() }
    }

    if cars_left > 0 and seats + rider.seats + most[cars_left - 1][at + 1] >= line.size {
      drivers.push(rider)
      seats += rider.seats
      cars_left -= 1
    } else {
      others.push(rider)
    }
  }

  (drivers, others)
}

pub spec fn is_in_order(line: [Rider]) -> Bool {
  every later in 0..line.size {
    every at in 0..later { line[at].place_in_line() <= line[later].place_in_line() }
  }
}

pub spec fn seats_of(riders: [Rider]) -> Int { riders.sum(rider => rider.seats) }

// Nobody who is ahead of a driver would add `needed` seats or more by driving in their place.
pub spec fn none_could_swap(drivers: [Rider], others: [Rider], needed: Int) -> Bool {
  every driver in drivers {
    every other in others {
      driver.place_in_line() <= other.place_in_line() or other.seats - driver.seats < needed
    }
  }
}

// The most seats that so many cars can have, from place `at` in the line on.
pub spec fn most_seats(line: [Rider], at: Int, cars: Int) -> Int {
  require at >= 0
  decreases line.size - at

  if cars <= 0 or at >= line.size { return 0 }
  max(most_seats(line, at + 1, cars), line[at].seats + most_seats(line, at + 1, cars - 1))
}

pub proof fn none_have_more_seats(line: [Rider], at: Int, cars: Int, ids: Set<Text>) {
  require 0 <= at <= line.size
  decreases line.size - at
  claim line[at..].count(rider => ids.has(rider.id)) > cars
    or line[at..].sum(rider => if ids.has(rider.id) { rider.seats } else { 0 })
      <= most_seats(line, at, cars)

  if at < line.size {
    none_have_more_seats(line, at + 1, cars, ids)
    none_have_more_seats(line, at + 1, cars - 1, ids)
  }
}

proof fn all_cars_have_every_seat(line: [Rider], at: Int, cars: Int) {
  require 0 <= at <= line.size
  decreases line.size - at
  claim cars < line.size - at or most_seats(line, at, cars) >= seats_of(line[at..])

  if at < line.size { all_cars_have_every_seat(line, at + 1, cars - 1) }
}

// It has a row for each number of cars, up to the first that can seat everyone.
fn most_seats_table(line: [Rider]) -> List<List<Int>> {
  proved require seats_of(line) >= line.size
  claim every cars, row in result { is_row_for(line, cars, row) }
  claim result.size > 0 and most_seats(line, 0, result.size - 1) >= line.size
  claim result.size == 1 or most_seats(line, 0, result.size - 2) < line.size

  var rows: List<List<Int>> = [List.filled(line.size + 1, 0)]
  while rows[rows.size - 1][0] < line.size {
    invariant rows.size > 0 and (every cars, row in rows { is_row_for(line, cars, row) })
    invariant rows.size == 1 or most_seats(line, 0, rows.size - 2) < line.size
    decreases line.size + 1 - rows.size

    proof all_cars_have_every_seat(line, 0, rows.size - 1)
    rows.push(next_row(line, rows))
  }

  rows
}

spec fn is_row_for(line: [Rider], cars: Int, row: [Int]) -> Bool {
  row.size == line.size + 1 and (every at in 0..row.size { row[at] == most_seats(line, at, cars) })
}

fn next_row(line: [Rider], rows: [List<Int>]) -> List<Int> {
  proved require rows.size > 0 and is_row_for(line, rows.size - 1, rows[rows.size - 1])
  claim is_row_for(line, rows.size, result)

  one_fewer = rows[rows.size - 1]
  var row = List.filled(line.size + 1, 0)
  for at in reverse 0..line.size {
    invariant row.size == line.size + 1
    invariant every later in at + 1..row.size { row[later] == most_seats(line, later, rows.size) }

    row[at] = max(row[at + 1], line[at].seats + one_fewer[at + 1])
  }

  row
}

// Each goes in the emptiest car that has a free seat, and a tie goes to the earlier driver.
pub fn seat(drivers: [Rider], others: [Rider]) -> List<Carload> {
  proved require every driver in drivers { driver.seats > 0 }
  proved require seats_of(drivers) >= drivers.size + others.size
  claim identical(result.map(car => car.driver), drivers)
  claim every car in result { car.passengers.size < car.driver.seats }
  claim every rider: Rider {
    result.sum(car => car.passengers.count_of(rider)) == others.count_of(rider)
  }

  var cars = drivers.map(driver => Carload { driver, passengers: [] })
  for done, rider in others {
    invariant identical(cars.map(car => car.driver), drivers)
    invariant every car in cars { car.passengers.size < car.driver.seats }
    invariant every it: Rider {
      cars.sum(car => car.passengers.count_of(it)) == others[..done].count_of(it)
    }

    invariant cars.sum(car => car.driver.seats - car.passengers.size - 1) >= others.size - done

    cars[emptiest_with_room(cars)].passengers.push(rider)
  }

  cars
}

fn emptiest_with_room(cars: [Carload]) -> Int {
  proved require any car in cars { car.has_room() }
  claim 0 <= result < cars.size and cars[result].has_room()

  var best = 0
  for at, car in cars {
    invariant 0 <= best < cars.size
    invariant cars[best].has_room() or (every earlier in cars[..at] { not earlier.has_room() })

    is_emptier = car.passengers.size < cars[best].passengers.size
    if car.has_room() and (is_emptier or not cars[best].has_room()) { best = at }
  }

  best
}
