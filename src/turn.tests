import ./ledger { march }

fn rider(name: Str, seats: Int, balance: Int = 0, last_drove: Date? = none) -> Rider {
  Rider { id: name, name, seats, balance, last_drove }
}

fn choice(riders: [Rider]) -> (Text, Reason)? {
  if whose_turn(riders) is :suggested(driver, reason) { (driver.name, reason) } else { none }
}

test "the rider who is furthest behind drives, even if they drove last" {
  riders = [rider("ann", 4, 1), rider("bo", 4, -1, march(9)), rider("cy", 4, 0, march(1))]
  expect choice(riders) == ("bo", :furthest_behind)
}

test "a car needs a seat for its driver too" {
  riders = [rider("ann", 2, -9), rider("bo", 3, 14), rider("cy", 0, -5)]
  expect choice(riders) == ("bo", :only_car)
}

test "a tie goes to whoever drove least recently, or has never driven" {
  last_drove: Date? = each(march(1), Date.of(2026, 12, 31), Date.of(1, 1, 1), none)
  riders = [rider("ann", 4, -1, march(2)), rider("bo", 4, -1, last_drove), rider("cy", 4, 2)]
  expect choice(riders) == ("bo", :drove_least_recently)
}

test "in a new carpool, the first by name drives" {
  expect choice([rider("ann", 0), rider("bo", 4), rider("cy", 7)]) == ("bo", :first_by_name)
}

test "nobody is suggested for fewer than two riders, or if no car fits" {
  expect whose_turn([]) is :too_few_riders
  expect whose_turn([rider("ann", 4)]) is :too_few_riders
  expect whose_turn([rider("ann", 0), rider("bo", 2), rider("cy", 0)]) == :no_car_fits(2)
}
