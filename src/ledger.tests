import ./crew { GuestCount, Guests }
import ./samples { crew_of, march }

test "the driver earns the whole trip, and all three aboard owe a third" {
  ledger = Ledger.of([DatedCrew { day: march(1), crew: crew_of("ann", ["bo", "cy"]) }])
  expect ["ann", "bo", "cy", "di"].map(id => ledger.balance(id)) == [240_240, -120_120, -120_120, 0]
}

test "a guest owes the same part as everyone else, which is charged to their host" {
  guests: Guests = Map.of_pairs([("ann", GuestCount(1)), ("cy", GuestCount(2))])
  crew = Crew { ..crew_of("ann", ["bo", "cy"]), guests }
  ledger = Ledger.of([DatedCrew { day: march(1), crew }])
  expect crew.head_count() == 6
  expect ["ann", "bo", "cy", "di"].map(id => ledger.balance(id)) == [240_240, -60_060, -180_180, 0]
}

test "a group of any size is level once each of them has driven the rest" {
  group = List.filled_by(each(2..=15), i => "{i}")
  var ledger = Ledger {}
  for driver in group {
    ledger.add(march(1), crew_of(driver, group.filter(id => id != driver)))
  }

  expect group.all(id => ledger.balance(id) == 0)
}

test "the last drive is the latest by date, and riding along isn't one" {
  var ledger = Ledger {}
  for day in [2, 9, 4] { ledger.add(march(day), crew_of("ann", ["bo"])) }
  expect ledger.last_drove("ann") == march(9) and ledger.last_drove("bo") is none
}
