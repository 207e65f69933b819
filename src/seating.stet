// Choosing the fewest cars that hold a line of riders, and seating everyone in them.
import ./turn { Carload, Rider }

// Goes down the line, and takes each car unless the fewest cars could then no longer seat everyone.
// Returns the drivers and the others, both in line order.
pub fn choose_drivers(line: [Rider]) -> (List<Rider>, List<Rider>) {
  most = most_seats_table(line)
  var drivers = List<Rider>(), others = List<Rider>(), seats = 0, cars_left = most.size - 1
  for at, rider in line {
    if cars_left > 0 and seats + rider.seats + most[cars_left - 1][at + 1] >= line.size {
      drivers.push(rider)
      seats += rider.seats
      cars_left -= 1
    } else {
      others.push(rider)
    }
  }

  (drivers, others)
}

// `result[cars][at]` is the most seats that so many cars can have, from place `at` in the line on.
// Its last row is the first whose cars can seat everyone.
fn most_seats_table(line: [Rider]) -> List<List<Int>> {
  var rows: List<List<Int>> = [List.filled(line.size + 1, 0)]
  while rows[rows.size - 1][0] < line.size {
    rows.push(with_one_more_car(line, rows[rows.size - 1]))
  }

  rows
}

fn with_one_more_car(line: [Rider], fewer: [Int]) -> List<Int> {
  var row = List.filled(line.size + 1, 0)
  for at in reverse 0..line.size { row[at] = max(row[at + 1], line[at].seats + fewer[at + 1]) }
  row
}

// Each goes in the emptiest car that has a free seat, and a tie goes to the earlier driver.
pub fn seat(drivers: [Rider], others: [Rider]) -> List<Carload> {
  var cars = drivers.map(driver => Carload { driver, passengers: [] })
  for rider in others {
    at = emptiest_with_room(cars) else panic("the chosen cars seat everyone")
    cars[at].passengers.push(rider)
  }

  cars
}

fn emptiest_with_room(cars: [Carload]) -> Int? {
  var found: Int? = none
  for at, car in cars {
    is_emptier = if found is some(best) { car.head_count() < cars[best].head_count() } else { true }
    if is_emptier and car.head_count() < car.driver.seats { found = at }
  }

  found
}
