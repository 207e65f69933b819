// The people in the scenes, and the calls that they make without opening the page. A scene starts
// on Monday, March 1, 2027.
import calls { Edit, Seen }
import time { Date }
import server/scenarios {
  Checkpoint, TestClient, anonymous, as_user, becomes_true, checkpoint, last_as_reply,
}
import ./account
import ./corrections
import ./days
import ./people
import ./pool { Details }
import ./profile { Profile }
import ./reports
import ./reset
import ./rides { Tick }
import ./roles { Role }
import ./rosters { GuestRow, Roster, TypedGuests }
import ./samples { february }
import ./state { Explanation, Seats, UserName }
import ./trips

// ## The office

pub data Coworker { client: TestClient, id: Text }

// Ann's car has 5 seats, Bo's 4 and Cy's 2. Di has no car, and is the coordinator.
pub data Office { ann: Coworker, bo: Coworker, cy: Coworker, di: Coworker }

// They join out of order, so that a list which should be by name can't be so by luck.
pub fn open_office() -> Office {
  (di, bo) = (coworker("Di", 0, :coordinator), coworker("Bo", 4))
  (cy, ann) = (coworker("Cy", 2), coworker("Ann", 5))
  Office { ann, bo, cy, di }
}

// With these, no car holds everyone. Ed's has 5 seats, and the others have none.
pub data Annex { ed: Coworker, flo: Coworker, gus: Coworker, hal: Coworker }

pub fn open_annex() -> Annex {
  (hal, flo) = (coworker("Hal", 0), coworker("Flo", 0))
  (gus, ed) = (coworker("Gus", 0), coworker("Ed", 5))
  Annex { ed, flo, gus, hal }
}

// That leaves Ann at +7/6, Bo at +1/2, Cy at −5/6 and Di at −5/6.
pub fn office_with_trips() -> Office {
  office = open_office()
  Office { ann, bo, cy, di } = office
  ann.drove(february(26), [bo, cy, di])
  ann.drove(february(23), [cy, di])
  bo.drove(february(24), [ann, cy, di])
  office
}

// That leaves Ann at +3/4, Bo at −1/4 and Cy at −1/2.
pub fn office_with_guest() -> Office {
  office = open_office()
  office.ann.drove(february(26), [office.bo, office.cy], guests: [office.cy.brings(1)])
  office
}

pub fn coworker(name: Str, seats: Seats, role: Role = :member) -> Coworker {
  (client, id) = invited(name, role)
  set_seats(client, seats)
  Coworker { client, id }
}

// The settings in `play` add this account.
pub fn the_admin() -> Coworker {
  client = signed_in("admin")
  Coworker { client, id: id_of(client, "admin") }
}

// ## Ticks and trips

pub fn roster(driver: Coworker, came: [Coworker], guests: List<GuestRow> = []) -> Roster {
  Roster { driver: driver.id, came: came.map(it => it.id), guests }
}

pub fn Coworker.brings(self, count: TypedGuests) -> GuestRow { GuestRow { host: @id, count } }

pub fn Coworker.drove(self, day: Date, passengers: [Coworker], guests: List<GuestRow> = []) {
  @client.send(Server.trips.record(day, roster(self, passengers, guests: guests)))
}

pub fn Coworker.ticks(self, day: Date, tick: Tick = :riding) {
  @client.send(Server.rides.set(day, tick))
}

pub fn all_tick(day: Date, riders: [Coworker]) {
  for rider in riders { rider.ticks(day) }
}

pub fn saved_roster(viewer: Coworker, day: Date, number: Int = 1) -> Roster {
  saved = viewer.client.send(Server.days.get(day)).day.trips
  saved.first_where(trip => trip.number == number)?.roster else panic("there's no such trip")
}

pub fn correct_to(coordinator: Coworker, day: Date, changed: Roster, number: Int = 1) {
  change = Edit.of(saved_roster(coordinator, day, number: number), changed)
  _ = coordinator.client.send(Server.corrections.correct(day, number, change, "A mistake"))
}

pub fn Coworker.removes(self, day: Date, number: Int = 1) {
  seen = Seen.of(saved_roster(self, day, number: number))
  @client.send(Server.corrections.remove(day, number, seen, "Snow day"))
}

pub fn Coworker.reports(self, day: Date, text: Explanation, number: Int = 1) {
  @client.send(Server.reports.send(day, number, text))
}

// ## Accounts and settings

pub fn Coworker.disables(self, leaver: Coworker) {
  @client.send(Server.people.set_disabled(leaver.id, true))
}

pub fn Coworker.lets_back_in(self, leaver: Coworker) {
  @client.send(Server.people.set_disabled(leaver.id, false))
}

// Returns the id of the new account, whose invitation is still pending.
pub fn Coworker.invites(self, name: UserName) -> Text {
  @client.send(Server.people.invite(name, "{name}@example.com", :member))
  id_of(@client, name)
}

pub fn signed_in(name: Str) -> TestClient {
  signing_in = Server.account.sign_in("{name}@example.com", "a-password")
  as_user(name).with_login(anonymous().post_call(signing_in))
}

// Returns someone whom the admin has invited, and their account's id.
pub fn invited(name: Str, role: Role = :member) -> (TestClient, Text) {
  (admin, since) = (signed_in("admin"), checkpoint())
  admin.send(Server.people.invite(name, "{name}@example.com", role))
  anonymous().send(Server.reset.set_password(mailed_code(name, since), "a-password"))
  (signed_in(name), id_of(admin, name))
}

pub fn joined(name: Str) -> TestClient { invited(name).0 }

pub fn id_of(staff: TestClient, name: Str) -> Text {
  everyone = staff.send(Server.people.list())
  copy (everyone.first_where(it => it.email == "{name}@example.com") else panic("not listed")).id
}

// Returns the code in the newest mail to them, which starts with a link that ends in it.
pub fn mailed_code(name: Str, since: Checkpoint) -> Text {
  to_them: Text = "MAIL {name}@example.com"
  expect becomes_true(20s, () => not since.outgoing_calls(to_them).is_empty())
  line = copy last_as_reply(since.outgoing_calls(to_them)).body.lines()[0]
  Text(line.cut('#').1 else line)
}

pub fn set_seats(member: TestClient, seats: Seats) {
  before = member.send(Server.profile.me()).profile
  _ = member.send(Server.profile.update(Edit.of(before, Profile { ..before, seats })))
}

pub fn rename(member: TestClient, name: UserName) {
  before = member.send(Server.profile.me()).profile
  _ = member.send(Server.profile.update(Edit.of(before, Profile { ..before, name })))
}

pub fn change_settings(client: TestClient, time_zone: Str = "UTC", has_weekends: Bool = false) {
  before = client.send(Server.pool.details())
  _ = client.send(Server.pool.update(Edit.of(before, Details {
    ..before,
    time_zone,
    has_weekends,
  })))
}
