// Questions that several files ask of the saved data.
part of state

pub fn State.today(self, now: Moment) -> Date { @settings.date_at(now) }

// ## People

// `id` has to be an account's, or come from a saved row.
pub fn State.person(self, id: Str) -> Person {
  @people.get(id) else panic("every account has a person")
}

pub fn State.name_of(self, id: Str) -> Name { @person(id).to_name() }

pub fn Person.to_name(self) -> Name { Name { bare: @name, has_left: @has_left } }

// Whether someone besides `id`, who is still in the carpool, goes by this name.
pub fn State.is_name_taken(self, id: Str, name: Str) -> Bool {
  claim result == (any other_id: Text {
    other_id != id and @people.row(other_id) is some(other) and other.holds_name(name)
  })

  for (other_id, other) in @people.all().to_list() {
    prove @people.row(other_id) == other
    if other_id != id and other.holds_name(name) { return true }
  }

  false
}

fn Person.holds_name(self, name: Str) -> Bool {
  not @has_left and names.key(@name) == names.key(name)
}

pub fn State.knows(self, crew: Crew) -> Bool {
  spec has_passengers = every id in crew.passengers { @people.row(id) is not none }
  claim result == (@people.row(crew.driver) is not none and has_passengers)

  @people.has(crew.driver) and crew.passengers.all(id => @people.has(id))
}

// ## A day's trips

// A day's trips with their numbers, in the order that they were recorded.
pub fn State.trips_on(self, day: Date) -> List<(Int, Trip)> {
  claim every (number, trip) in result {
    @trips.row((day, number)) is some(saved) and identical(saved, trip)
  }

  claim every number: Int {
    @trips.row((day, number)) is none or (any it in result { it.0 == number })
  }

  rows = @trips.all().under(day).to_list()
  prove every (key, _) in rows { key.0 == day }
  rows.map((((_, number), trip)) => (number, trip))
}

// Whether nobody in this crew is on a trip that day besides the one with this number.
pub fn State.is_apart_from_others(self, day: Date, number: Int, crew: Crew) -> Bool {
  claim result == (every other: Int {
    if other != number and @trips.row((day, other)) is some(trip) {
      every id: Text { not (crew.has(id) and trip.crew.has(id)) }
    }
  })

  @trips_on(day).all(((other, trip)) => other == number or not crew.overlaps(trip.crew))
}

pub fn State.aboard_on(self, day: Date) -> Set<Text> {
  claim every id: Text { result.has(id) == @has_trip_with(day, id) }

  trips = @trips_on(day)
  var aboard = Set<Text>()
  for done, (_, trip) in trips {
    invariant every id: Text {
      aboard.has(id) == (any it in trips[..done] { it.1.crew.has(id) })
    }

    aboard.add(trip.crew.driver)
    for id in trip.crew.passengers { aboard.add(id) }
  }

  aboard
}

pub fn State.is_aboard(self, day: Date, id: Text) -> Bool {
  claim result == @has_trip_with(day, id)

  @trips_on(day).any(((_, trip)) => trip.crew.has(id))
}

pub spec fn State.has_trip_with(self, day: Date, id: Text) -> Bool {
  any number: Int {
    @trips.row((day, number)) is some(trip) and trip.crew.has(id)
  }
}
