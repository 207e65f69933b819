// The ledger that the saved trips add up to, and what it means for it to be right.
part of state

pub fn State.ledger(self) -> Ledger {
  claim @agrees_with(result)

  // `map` would copy each crew a second time.
  var crews = List<DatedCrew>()
  for ((day, _), trip) in take @trips.all().to_list() {
    crews.push(DatedCrew { day, crew: take trip.crew })
  }

  prove identical(crews, @trips.entries()
    .map(((key, trip)) => DatedCrew { day: key.0, crew: trip.crew }))
  Ledger.of(crews)
}

pub spec fn State.agrees_with(self, ledger: Ledger) -> Bool {
  every person: Text {
    ledger.balance(person) == @true_balance(person)
      and @is_last_drive(person, ledger.last_drove(person))
  }
}

// Each saved trip that they were on counts once, and no other counts at all.
pub spec fn State.true_balance(self, person: Text) -> Int {
  @trips.entries()
    .filter(((_, trip)) => trip.crew.has(person))
    .sum(((_, trip)) => trip.crew.effect_on(person))
}

// `last` is the day of the latest saved trip that they drove, or none if there isn't one.
pub spec fn State.is_last_drive(self, person: Text, last: Date?) -> Bool {
  happened = last is none
    or (any (key, trip) in @trips.entries() { trip.crew.driver == person and key.0 == last })

  none_is_later = every (key, trip) in @trips.entries() {
    if trip.crew.driver == person { last is some(latest) and latest >= key.0 }
  }

  happened and none_is_later
}
