import time { Date }
import ../share/naming { Name }
import ./samples { march }

fn rider(name: Str, seats: Size, balance: Int = 0, last_drove: Date? = none) -> Rider {
  Rider { id: name, name: Name { bare: name }, seats, balance, last_drove }
}

fn choice(riders: [Rider]) -> (Text, Reason)? {
  if whose_turn(riders) is :suggested([car], reason) { (car.driver.id, reason) } else { none }
}

test "the rider who is furthest behind drives, even if they drove last" {
  riders = [rider("ann", 4, 1), rider("bo", 4, -1, march(9)), rider("cy", 4, 0, march(1))]
  expect choice(riders) == ("bo", :furthest_behind)
}

test "a car needs a seat for its driver too" {
  riders = [rider("ann", 2, -9), rider("bo", 3, 14), rider("cy", 0, -5)]
  expect choice(riders) == ("bo", :only_car)
}

test "a tie goes to whoever drove least recently, or has never driven" {
  last_drove: Date? = each(march(1), Date.of(2026, 12, 31), Date.of(1, 1, 1), none)
  riders = [rider("ann", 4, -1, march(2)), rider("bo", 4, -1, last_drove), rider("cy", 4, 2)]
  expect choice(riders) == ("bo", :tied(:drove_least_recently, false))
}

test "in a new carpool, the first by name drives" {
  expect choice([rider("ann", 0), rider("bo", 4), rider("cy", 7)])
    == ("bo", :tied(:never_drove, true))
}

test "of two who last drove on the same day, the first by name drives" {
  riders = [rider("ann", 4, 1, march(1)), rider("bo", 4, 1, march(1)), rider("cy", 0, 1, march(1))]
  expect choice(riders) == ("ann", :tied(:last_drove_on_same_day, false))
}

test "nobody is suggested for fewer than two riders, or if seats are missing" {
  expect whose_turn([]) is :too_few_riders
  expect whose_turn([rider("ann", 4)]) is :too_few_riders
  expect whose_turn([rider("ann", 0), rider("bo", 2), rider("cy", 0)]) == :too_few_seats(1)
}

// Each car as its driver and then its passengers.
fn seated(riders: [Rider]) -> List<List<Text>> {
  whose_turn(riders).cars().map(car => [car.driver.id] + car.passengers.map(it => it.id))
}

test "a small car is taken only if the fewest cars still seat everyone" {
  walkers = ["di", "ed", "flo"].map(name => rider(name, 0))
  owners: List<Rider> = [rider("ann", 2, -3), rider("bo", 3, -2), rider("cy", 4, -1)]
  expect seated(owners + walkers) == [["ann", "bo"], ["cy", "di", "ed", "flo"]]
  expect seated(owners + walkers + [rider("gus", 0)])
    == [["bo", "ann", "ed"], ["cy", "di", "flo", "gus"]]
}

// ## A slow model, which tries every set of drivers

type FewSeats = Int where it == 0 or 2 <= it <= 6
type NearZero = Int where -1 <= it <= 1
type Recent = Int where 1 <= it <= 2
type Group = List<(FewSeats, NearZero, Recent?)> where it.size <= 10

// The sets of places in a line of this length, with the smallest and then the earliest first.
fn every_set(size: Int) -> List<List<Int>> {
  var sets: List<List<Int>> = [[]]
  for place in 0..size { sets = sets + sets.map(set => set + [place]) }
  sets.sorted_by(set => (set.size, set))
}

fn seated_slowly(riders: [Rider]) -> List<List<Text>> {
  if riders.size < 2 { return [] }
  line = riders.sorted_by(it => (it.balance, it.last_drove?.day else 0, it.id))
  places = every_set(line.size).first_where(set => set.sum(at => line[at].seats) >= line.size)
    else return []
  var cars: List<List<Text>> = places.map(at => [line[at].id])
  for at, passenger in line {
    if places.has(at) { continue }
    with_room = List.filled_by(cars.size, i => i).filter(i => cars[i].size < line[places[i]].seats)
    emptiest = with_room.sorted_by(i => (cars[i].size, i))[0]
    cars[emptiest].push(passenger.id)
  }

  cars
}

test "the cars are those that a search of every set of drivers finds" (group: Group) {
  riders = List.filled_by(group.size, i => {
    (seats, balance, drove) = group[i]
    rider("{i}", Size(seats), balance, drove.map(day => march(day)))
  })

  expect seated(riders) == seated_slowly(riders)
}
