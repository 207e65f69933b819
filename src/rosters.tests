import ./state { Person }

test "a trip needs 1 to 14 known passengers, and counts each of them once" {
  ids = List.filled_by(16, i => "{i}")
  var db = State {}
  for id in ids { db.people.insert(id, Person { name: "Someone" }) }

  expect crew_from(db, Roster { driver: "0", came: ["1", "0", "1"] }).head_count() == 2
  expect crew_from(db, Roster { driver: "0", came: ids[..15] }).head_count() == 15
  expect crew_from(db, Roster { driver: "0", came: ids }) fails _
  expect crew_from(db, Roster { driver: "0", came: ["0"] }) fails _
  expect crew_from(db, Roster { driver: "0", came: ["stranger"] }) fails _
  expect crew_from(db, Roster { driver: "stranger", came: ["1"] }) fails _
}
