// Where everyone stands, and the trips that put them there.
import calls
import fields
import time { Date }
import extra/text_order
import server/backend { User }
import ./state { State }

// `balance` is in points. `rode` counts the trips on which they were a passenger.
pub data Standing {
  key id: Text,
  name: Text,
  seats: Int?,
  has_left: Bool,
  drove: Int,
  rode: Int,
  last_drove: Date?,
  balance: Int,
}

// One trip on someone's statement, with their balance after it.
pub data Entry { key date: Date, driver: Text, head_count: Int, change: Int, balance: Int }
pub data Statement { standing: Standing, entries: List<Entry> }

pub Standing is fields.Fields
pub Entry is fields.Fields

export query list(_: User, db: State) -> List<Standing> {
  standings(db).filter(standing => db.is_listed(standing.id))
}

export query statement(_: User, db: State, id: Text) -> Statement {
  standing = standings(db).first_where(it => it.id == id)
    else fail calls.not_found("That person isn't in the carpool.")

  var entries = List<Entry>(), balance = 0
  for row in db.trips.all() {
    crew = row.value().crew
    if not crew.has(id) { continue }
    change = crew.effect_on(id)
    balance += change
    entries.push(Entry {
      date: row.key(),
      driver: db.name_of(crew.driver),
      head_count: crew.head_count(),
      change,
      balance,
    })
  }

  Statement { standing, entries }
}

fn standings(db: State) -> List<Standing> {
  (ledger, trips) = (db.ledger(), db.trips.all().values())
  var everyone = db.people.all().to_list().map(((id, person)) => Standing {
    id,
    name: person.name,
    seats: person.seats,
    has_left: person.has_left,
    drove: trips.count(trip => trip.crew.driver == id),
    rode: trips.count(trip => trip.crew.passengers.has(id)),
    last_drove: ledger.last_drove(id),
    balance: ledger.balance(id),
  })

  text_order.sort_by(edit everyone, standing => standing.name)
  everyone
}
