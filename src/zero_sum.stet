// Why a list of balances adds up to zero, if it has everyone once. Each trip's effects cancel out,
// and adding up by person gives the same total as adding up by trip.
import ../share/units { points_per_trip }
import ./crew { Crew }
import ./state { State }

pub proof fn of_carpool(db: State, people: [Text]) {
  require db.knows_every_crew(), people.all_distinct(id => id)
  require every (id, _) in db.people.entries() { people.has(id) }
  claim people.sum(id => db.true_balance(id)) == 0

  trips = db.trips.entries()
  prove every (_, trip) in trips { people.sum(id => trip.crew.effect_on(id)) == 0 } by {
    of_trip(trip.crew, people)
  }

  sum_by_rows_or_columns(
    people,
    trips,
    (id, row) => row.1.crew.effect_on(id),
    id => db.true_balance(id),
    _ => 0,
  )
}

proof fn of_trip(crew: Crew, people: [Text]) {
  require people.all_distinct(id => id), people.has(crew.driver)
  require every id in crew.passengers { people.has(id) }
  claim people.sum(id => crew.effect_on(id)) == 0

  // The list has the driver, each passenger and each guest's host just once.
  passengers = people.filter(id => crew.passengers.has(id))
  pigeonhole(passengers, id => id, crew.passengers.keys())
  pigeonhole(crew.passengers.keys(), id => id, passengers)
  prove people.count(id => id == crew.driver) == 1
  prove people.count(id => crew.passengers.has(id)) == crew.passengers.size
  each_guest_once(crew, people)
  total_effect(crew, people)
}

// Adding up everyone's guests counts each guest on the trip just once.
proof fn each_guest_once(crew: Crew, people: [Text]) {
  require people.all_distinct(id => id)
  require every host, _ in crew.guests { people.has(host) }
  claim people.sum(id => crew.guests_of(id)) == crew.guests.values().sum()

  sum_by_rows_or_columns(
    people,
    crew.guests.entry_list(),
    (id, entry) => if entry.key == id { Int(entry.value) } else { 0 },
    id => crew.guests_of(id),
    entry => entry.value,
  )
}

proof fn total_effect(crew: Crew, people: [Text]) {
  claim people.sum(id => crew.effect_on(id))
    == (points_per_trip - crew.share()) * people.count(id => id == crew.driver)
      - crew.share() * people.count(id => crew.passengers.has(id))
      - crew.share() * people.sum(id => crew.guests_of(id))

  if people.size > 0 { total_effect(crew, people[..people.size - 1]) }
}
