// Where everyone stands, and the trips that put them there.
import calls
import fields
import time { Date }
import server/backend { User }
import ../share/naming { Name, NameCell }
import ./names
import ./state { State }
import ./zero_sum

// `balance` is in points. `rode` counts the trips on which they were a passenger.
pub data Standing {
  key id: Text,
  bare_name: NameCell,
  seats: Int?,
  has_left: Bool,
  drove: Int,
  rode: Int,
  last_drove: Date?,
  balance: Int,
}

// One trip on someone's statement, with their balance after it. `driver` is as it's shown.
pub data Entry { key date: Date, driver: NameCell, head_count: Int, change: Int, balance: Int }

pub data Statement { name: Name, standing: Standing, entries: List<Entry> }

pub Standing is fields.Fields
pub Entry is fields.Fields

export query list(_: User, db: State) -> List<Standing> {
  // The rows add up to zero, even though some people are left out.
  claim if db.knows_every_crew() { succeeds and result.sum(it => it.balance) == 0 }

  // Each row has its owner's own figures, and nobody has two.
  claim succeeds and every standing in result { standing.is_true(db) }
  claim succeeds and result.all_distinct(it => it.id)

  // Someone is only left out if they've left the carpool, and neither owe nor are owed.
  claim succeeds and every (id, person) in db.people.entries() {
    (any standing in result { standing.id == id }) or (person.has_left and db.true_balance(id) == 0)
  }

  everyone = standings(db)
  prove if db.knows_every_crew() { everyone.sum(it => it.balance) == 0 } by {
    zero_sum.of_carpool(db, everyone.map(it => it.id))
  }

  listed = everyone.filter(standing => has_a_row(db, standing.id))
  prove listed == everyone.filter(standing => is_here_or_has_ridden(db, standing.id))
  prove every standing in everyone {
    is_here_or_has_ridden(db, standing.id) or standing.balance == 0
  }

  listed
}

// Someone who has left stays among the balances if they were on any trip, so that those add up to
// zero.
fn has_a_row(db: State, id: Str) -> Bool {
  claim result == is_here_or_has_ridden(db, id)

  if db.people.get(id)?.has_left == false { return true }
  for row in db.trips.all() {
    if row.value().crew.has(id) { return true }
  }

  false
}

spec fn is_here_or_has_ridden(db: State, id: Str) -> Bool {
  db.people.row(id)?.has_left == false
    or (any (_, trip) in db.trips.entries() { trip.crew.has(id) })
}

export query statement(_: User, db: State, id: Text) -> Statement {
  claim succeeds == (db.people.row(id) is not none)
  claim if succeeds { result.standing.id == id and result.standing.is_true(db) }

  // It has a line for each trip that they were on, by date, and for no other.
  spec own_trips = db.trips.entries().filter(((_, trip)) => trip.crew.has(id))
  claim if succeeds {
    result.entries.map(entry => (entry.date, entry.change))
      == own_trips.map(((key, trip)) => (key.0, trip.crew.effect_on(id)))
  }

  // Its running balance starts from zero, and ends at their balance.
  claim if succeeds { adds_up(result.entries) }
  claim if succeeds {
    (result.entries.last()?.balance else 0) == result.standing.balance
  }

  standing = standings(db).first_where(it => it.id == id)
    else fail calls.not_found("That person isn't in the carpool.")

  var entries = List<Entry>(), balance = 0
  trips = db.trips.all().to_list()
  for done, ((date, _), trip) in trips {
    invariant entries.map(entry => (entry.date, entry.change))
      == trips[..done]
        .filter(((_, it)) => it.crew.has(id))
        .map(((key, it)) => (key.0, it.crew.effect_on(id)))
    invariant balance
      == trips[..done].filter(((_, it)) => it.crew.has(id)).sum(((_, it)) => it.crew.effect_on(id))
    invariant adds_up(entries) and balance == (entries.last()?.balance else 0)

    crew = trip.crew
    if not crew.has(id) { continue }
    change = crew.effect_on(id)
    balance += change
    entries.push(Entry {
      date,
      driver: names.cell(db.name_of(crew.driver).shown()),
      head_count: crew.head_count(),
      change,
      balance,
    })
  }

  Statement { name: db.name_of(id), standing, entries }
}

spec fn adds_up(entries: [Entry]) -> Bool {
  every i, entry in entries {
    entry.balance == (if i == 0 { 0 } else { entries[i - 1].balance }) + entry.change
  }
}

spec fn Standing.is_true(self, db: State) -> Bool {
  db.people.row(@id)?.name == @bare_name.text
    and @balance == db.true_balance(@id)
    and db.is_last_drive(@id, @last_drove)
}

fn standings(db: State) -> List<Standing> {
  claim result.all_distinct(it => it.id)
  claim every (id, _) in db.people.entries() {
    any standing in result { standing.id == id }
  }

  claim every standing in result { standing.is_true(db) }

  (ledger, trips) = (db.ledger(), db.trips.all().values())
  var everyone = db.people.all().to_list().map(((id, person)) => Standing {
    id,
    bare_name: names.cell(person.name),
    seats: person.seats,
    has_left: person.has_left,
    drove: trips.count(trip => trip.crew.driver == id),
    rode: trips.count(trip => trip.crew.passengers.has(id)),
    last_drove: ledger.last_drove(id),
    balance: ledger.balance(id),
  })

  spec unsorted = everyone
  prove every standing in unsorted { standing.is_true(db) }
  prove unsorted.map(it => it.id) == db.people.entries().map(((id, _)) => id)
  names.sort(edit everyone, standing => standing.bare_name.text)
  proof permutation_map(everyone, unsorted, it => it.id)
  everyone
}
