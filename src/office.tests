// The coworkers that most scenes begin with. A scene starts on Monday, March 1.
import test_tabs { css }
import time { Date }
import server/scenarios { TestClient }
import ./people { invited }
import ./profile { set_seats }
import ./rides { Tick }
import ./roles { Role }
import ./state { Seats }
import ./trips { GuestRow, Roster, TypedGuests }

pub data Coworker { client: TestClient, id: Text }

// Ann's car has 5 seats, Bo's 4 and Cy's 2. Di has no car, and is the coordinator.
pub data Office { ann: Coworker, bo: Coworker, cy: Coworker, di: Coworker }

// They join out of order, so that a list which should be by name can't be so by luck.
pub fn open_office() -> Office {
  (di, bo) = (coworker("Di", 0, :coordinator), coworker("Bo", 4))
  (cy, ann) = (coworker("Cy", 2), coworker("Ann", 5))
  Office { ann, bo, cy, di }
}

// With these, no car holds everyone. Ed's has 5 seats, and the others have none.
pub data Annex { ed: Coworker, flo: Coworker, gus: Coworker, hal: Coworker }

pub fn open_annex() -> Annex {
  (hal, flo) = (coworker("Hal", 0), coworker("Flo", 0))
  (gus, ed) = (coworker("Gus", 0), coworker("Ed", 5))
  Annex { ed, flo, gus, hal }
}

// That leaves Ann at +7/6, Bo at +1/2, Cy at −5/6 and Di at −5/6.
pub fn office_with_trips() -> Office {
  office = open_office()
  Office { ann, bo, cy, di } = office
  ann.drove(february(26), [bo, cy, di])
  ann.drove(february(23), [cy, di])
  bo.drove(february(24), [ann, cy, di])
  office
}

// That leaves Ann at +3/4, Bo at −1/4 and Cy at −1/2.
pub fn office_with_guest() -> Office {
  office = open_office()
  office.ann.drove(february(26), [office.bo, office.cy], guests: [office.cy.brings(1)])
  office
}

pub fn coworker(name: Str, seats: Seats, role: Role = :member) -> Coworker {
  (client, id) = invited(name, role)
  set_seats(client, seats)
  Coworker { client, id }
}

pub fn roster(driver: Coworker, came: [Coworker], guests: List<GuestRow> = []) -> Roster {
  Roster { driver: driver.id, came: came.map(it => it.id), guests }
}

pub fn Coworker.brings(self, count: TypedGuests) -> GuestRow { GuestRow { host: @id, count } }

pub fn Coworker.drove(self, day: Date, passengers: [Coworker], guests: List<GuestRow> = []) {
  @client.send(Server.trips.record(day, roster(self, passengers, guests: guests)))
}

pub fn Coworker.ticks(self, day: Date, tick: Tick = :riding) {
  @client.send(Server.rides.set(day, tick))
}

pub fn all_tick(day: Date, riders: [Coworker]) {
  for rider in riders { rider.ticks(day) }
}

// The rows of the balances screen that aren't zero, by name.
pub fn shown_balances(viewer: Coworker) -> List<Text> {
  tab = viewer.client.open_tab("/balances")
  (names, amounts) = (tab.texts(css("tbody a")), tab.texts(css("tbody .amount")))
  rows = List.filled_by(names.size, i => "{names[i]} {amounts[i]}")
  rows.filter(row => not row.ends_with(" 0.00")).sorted()
}

pub fn february(day: Int) -> Date { Date.of(2027, 2, day) else panic("February has no such day") }
