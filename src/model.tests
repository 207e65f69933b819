// Compares the server with a plain model of one week, which is written from SPEC.md and NOTES.md.
// It covers what the proofs leave out, such as who is likely to drive later in the week.
import calls { Edit, Seen }
import server/scenarios { kill, start, wait }
import ./balances
import ./corrections
import ./main { play }
import ./office { Coworker, Office, open_office, set_seats, signed_in }
import ./people
import ./plan { Status }
import ./rides { Tick }
import ./rosters { Roster, TypedGuests }
import ./samples { march }
import ./state { Seats }
import ./summaries { TripSummary }
import ./trips

// People are numbered in the order of their names.
type Who = Int where 0 <= it <= 3
const names: List<Text> = ["Ann", "Bo", "Cy", "Di"]
const everyone: List<Int> = [0, 1, 2, 3]
const coordinator = 3
const weekdays: List<Int> = [1, 2, 3, 4, 5]

type Weekday = Int where 1 <= it <= 5
type SmallCar = Int where it == 0 or 2 <= it <= 4

data Outing { driver: Who, came: List<Who>, parties: Parties = [] }

// `seat` picks a host who is aboard, except that the last picks someone who isn't, if it can. Two
// parties can be too many for a trip.
data Party { seat: Seat, size: PartySize }
type Seat = Int where 0 <= it <= 12
type PartySize = Int where 0 <= it <= 7
type Parties = List<Party> where it.size <= 2

// Four people fill two cars at most.
type Which = first | last

// By day, and then by how many records that day had had.
type Trips = Map<(Int, Int), Outing>

type Action =
  | tick(Who, Weekday, Tick)
  | set_seats(Who, SmallCar)
  | record(by: Who, day: Weekday, outing: Outing)
  | correct(Weekday, Which, Outing)
  | remove(Weekday, Which)
  | leave_or_return(Who)
  | next_day
  | crash

type Actions = List<Action> where it.size <= 20

type Model {
  today: Int = 1,
  seats: List<Int> = [5, 4, 2, 0],
  gone: Set<Int> = Set(),
  ticks: Map<(Int, Int), Tick> = Map(),  // by day and person
  trips: Trips = Map(),
  records: List<Int> = [],  // The day of each record.
  events: List<Int> = [],   // The day of each record, correction and removal.
}

// ## The model

fn Outing.aboard(self) -> List<Int> {
  everyone.filter(who => who == @driver or @came.any(it => it == who))
}

fn Outing.host_of(self, party: Party) -> Int {
  if party.seat < 12 { return @aboard()[party.seat % @aboard().size] }
  everyone.first_where(who => not @aboard().has(who)) else @driver
}

// Who pays for each seat that's taken.
fn Outing.payers(self) -> List<Int> {
  (@aboard() + @parties.flat_map(party => List.filled(party.size, @host_of(party)))).sorted()
}

fn Outing.guests_of(self, who: Int) -> Int { @payers().count(it => it == who) - 1 }

fn Outing.is_valid(self) -> Bool {
  @aboard().size >= 2 and @payers().size <= 15 and @payers().all(who => @aboard().has(who))
}

// A trip is 360,360 points, which up to fifteen people can share.
fn balance(trips: Trips, who: Int) -> Int {
  earned = 360_360 * trips.count((_, trip) => trip.driver == who)
  earned - trips.values()
    .sum(trip => 360_360 / trip.payers().size * trip.payers().count(it => it == who))
}

// This is 0 for someone who has never driven.
fn last_drive(trips: Trips, who: Int) -> Int {
  trips.keys().filter(key => trips[key].driver == who).map(key => key.0).max() else 0
}

fn Model.keys_on(self, day: Int) -> List<(Int, Int)> {
  @trips.keys().filter(key => key.0 == day).sorted()
}

// On a day with no trips, this is a key that none has.
fn Model.key(self, day: Int, which: Which) -> (Int, Int) {
  (if which is :first { @keys_on(day).first() } else { @keys_on(day).last() }) else (day, 1)
}

fn Model.is_aboard(self, day: Int, who: Int, but_for: (Int, Int)? = none) -> Bool {
  @keys_on(day).any(key => key != but_for and @trips[key].aboard().has(who))
}

fn Model.riders(self, day: Int) -> List<Int> {
  everyone.filter(who => (@ticks.get((day, who)) else :not_riding) != :not_riding)
}

fn Model.waiting(self, day: Int) -> List<Int> {
  @riders(day).filter(who => not @is_aboard(day, who))
}

fn Model.offered(self, day: Int, who: Int) -> Int {
  if @ticks[(day, who)] == :riding { @seats[who] } else { 0 }
}

// Four people never need more than two cars, so this tries each one, and then each pair.
fn Model.cars(self, trips: Trips, day: Int) -> List<Outing> {
  line = @waiting(day).sorted_by(who => (balance(trips, who), last_drive(trips, who), who))
  if line.size < 2 { return [] }
  var options: List<List<Int>> = line.map(who => [who])
  for i, first in line {
    for second in line[i + 1..] { options.push([first, second]) }
  }

  drivers = options.first_where(it => it.sum(who => @offered(day, who)) >= line.size) else return []
  var cars = drivers.map(who => Outing { driver: Who(who), came: [] })
  for who in line.filter(it => not drivers.has(it)) {
    with_room = cars.filter(car => car.aboard().size < @offered(day, car.driver))
    emptiest = with_room.sorted_by(car => car.came.size)[0]
    at = cars.find(emptiest) else panic("it's one of them")
    cars[at].came.push(Who(who))
  }

  cars
}

fn Model.likely_drivers(self, day: Int) -> List<Int> {
  var trips = copy @trips
  for earlier in @today..day {
    for i, car in @cars(trips, earlier) {
      if not car.came.is_empty() { trips[(earlier, -i)] = car }
    }
  }

  @cars(trips, day).map(car => car.driver)
}

fn Model.name(self, who: Int) -> Text {
  names[who] + if @gone.has(who) { " (has left)" } else { "" }
}

fn Model.recorded(self, day: Int) -> List<Text> {
  @keys_on(day).map(key => {
    trip = @trips[key]
    passengers = trip.aboard().filter(who => who != trip.driver)
    shown = passengers.map(who => "{@name(who)}+{trip.guests_of(who)}").join(", ")
    "{@name(trip.driver)}+{trip.guests_of(trip.driver)} drove {shown}: {trip.payers().size}"
  })
}

fn Model.reminders(self, who: Int) -> List<Int> {
  weekdays.filter(day => {
    1 <= @today - day <= 7
      and @waiting(day).size >= 2
      and (who == coordinator or @waiting(day).has(who))
  })
}

fn Model.status(self, day: Int) -> Text {
  if day < @today { return "passed" }
  if @waiting(day).size < 2 { return "too few riders" }
  cars = @cars(@trips, day)
  if cars.is_empty() {
    return "{@waiting(day).sum(who => 1 - @offered(day, who))} missing"
  }

  later = @likely_drivers(day)
  likely = later.filter(_ => later.any(who => not cars.any(car => car.driver == who)))
  seated = cars.map(car => "{names[car.driver]} with {car.came.map(who => names[who]).join(" ")}")
  "{seated.join(", ")}, likely {likely.map(who => names[who]).join(" ")}"
}

fn Model.allows(self, action: Action) -> Bool {
  match action {
    :tick(who, day, _) => not @gone.has(who) and day >= @today and not @is_aboard(day, who)
    :set_seats(who, _) => not @gone.has(who)
    :record(by, day, outing) => {
      leavers_ticked = outing.aboard().all(who => not @gone.has(who) or @riders(day).has(who))
      member_may = by == outing.driver and @today - day <= 14 and leavers_ticked
      may_record = not @gone.has(by) and (member_may or by == coordinator)
      is_first = not outing.aboard().any(who => @is_aboard(day, who))
      may_record and day <= @today and is_first and outing.is_valid()
    }
    :correct(day, which, outing) => {
      was = @trips.get(@key(day, which)) else return false
      if outing.aboard().any(who => @is_aboard(day, who, but_for: @key(day, which))) {
        return false
      }

      outing.is_valid() and (outing.driver, outing.payers()) != (was.driver, was.payers())
    }
    :remove(day, which) => @trips.has(@key(day, which))
    :leave_or_return(who) => who != coordinator
    :next_day | :crash => true
  }
}

fn Model.apply(edit self, action: Action) {
  match action {
    :tick(who, day, tick) => @ticks[(day, who)] = tick
    :set_seats(who, seats) => @seats[who] = seats
    :record(_, day, outing) => {
      @records.push(day)
      @trips[(day, @records.count(it => it == day))] = outing
      @events.push(day)
    }
    :correct(day, which, outing) => {
      key = @key(day, which)
      @trips[key] = outing
      @events.push(day)
    }
    :remove(day, which) => {
      key = @key(day, which)
      @trips.swap_remove(key)
      @events.push(day)
    }
    :leave_or_return(who) if @gone.has(who) => @gone.swap_remove(who)
    :leave_or_return(who) => {
      @gone.add(who)
      for day in @today..6 { @ticks[(day, who)] = :not_riding }
    }
    :next_day => @today += 1
    :crash => {}
  }
}

// ## The server

fn roster_for(office: [Coworker], outing: Outing?) -> Roster {
  trip = outing else return Roster { driver: "", came: [] }
  Roster {
    driver: office[trip.driver].id,
    came: trip.aboard().map(who => office[who].id).sorted(),
    guests: trip.parties.map(party => office[trip.host_of(party)].brings(party.size)),
  }
}

// A saved trip is shown with one row for each host.
fn seen_roster(office: [Coworker], outing: Outing?) -> Roster {
  trip = outing else return roster_for(office, none)
  hosts = trip.aboard().filter(who => trip.guests_of(who) > 0).sorted_by(who => office[who].id[..])
  guests = hosts.map(who => office[who].brings(TypedGuests(trip.guests_of(who))))
  Roster { ..roster_for(office, trip), guests }
}

fn send(edit office: List<Coworker>, model: Model, action: Action) {
  staff = office[coordinator].client
  match action {
    :tick(who, day, tick) => office[who].ticks(march(day), tick)
    :set_seats(who, seats) => set_seats(office[who].client, Seats(seats))
    :record(by, day, outing) =>
      office[by].client.send(Server.trips.record(march(day), roster_for(office, outing)))
    :correct(day, which, outing) => {
      key = model.key(day, which)
      change = Edit.of(seen_roster(office, model.trips.get(key)), roster_for(office, outing))
      _ = staff.send(Server.corrections.correct(march(day), key.1, change, "A mistake"))
    }
    :remove(day, which) => {
      key = model.key(day, which)
      seen = Seen.of(seen_roster(office, model.trips.get(key)))
      staff.send(Server.corrections.remove(march(day), key.1, seen, "A mistake"))
    }
    :leave_or_return(who) => {
      staff.send(Server.people.set_disabled(office[who].id, not model.gone.has(who)))
      if model.gone.has(who) { office[who].client = signed_in(names[who]) }
    }
    :next_day => wait(24h)
    :crash => {
      kill()
      start([])
    }
  }
}

fn trip_text(trip: TripSummary) -> Text {
  shown = trip.passengers.map(it => "{it.name.shown()}+{it.guests}").join(", ")
  "{trip.driver.name.shown()}+{trip.driver.guests} drove {shown}: {trip.head_count}"
}

fn status_text(status: Status) -> Text {
  match status {
    :passed => "passed"
    :coming(:too_few_riders, _) => "too few riders"
    :coming(:too_few_seats(missing), _) => "{missing} missing"
    :coming(:suggested(cars, _), likely) => {
      seated = cars.map(car => {
        "{car.driver.name.shown()} with {car.passengers.map(it => it.name.shown()).join(" ")}"
      })

      "{seated.join(", ")}, likely {likely.map(it => it.shown()).join(" ")}"
    }
  }
}

fn expect_agreement(office: [Coworker], model: Model) {
  for who in everyone.filter(who => not model.gone.has(who)) {
    expect office[who].client.send(Server.plan.unrecorded_days()).map(it => it.date.day)
      == model.reminders(who)
  }

  viewer = office[coordinator]
  listed = viewer.client.send(Server.balances.list()).filter(it => it.bare_name.text != "Admin")
  expected = everyone.filter_map(who => {
    drove = model.trips.count((_, trip) => trip.driver == who)
    aboard = model.trips.count((_, trip) => trip.aboard().has(who))
    if model.gone.has(who) and aboard == 0 { return none }
    some("{names[who]} {drove} {aboard - drove} {balance(model.trips, who)}")
  })

  expect listed.map(it => "{it.bare_name.text} {it.drove} {it.rode} {it.balance}") == expected

  shown = viewer.client.send(Server.plan.week(march(1))).days
  expect shown.map(day => status_text(day.status)) == weekdays.map(day => model.status(day))
  for day in weekdays {
    expect shown[day - 1].waiting.map(it => it.name.shown())
      == model.waiting(day).map(who => model.name(who))
    expect shown[day - 1].trips.map(it => trip_text(it.summary)) == model.recorded(day)
    expect viewer.client.send(Server.corrections.history(march(day))).sum(it => it.events.size)
      == model.events.count(it => it == day)
  }

  expect viewer.client.send(Server.plan.next_trip())?.date
    == weekdays
      .first_where(day => day >= model.today and model.waiting(day).size >= 2)
      .map(day => march(day))
}

// Few generated actions would fill a week by chance, so each run begins on a busy Tuesday. With
// small cars, its days need two.
fn opening(has_small_cars: Bool) -> List<Action> {
  var actions: List<Action> = if has_small_cars { [:set_seats(0, 3), :set_seats(1, 2)] } else { [] }
  for who in everyone {
    for day in 2..=5 { actions.push(:tick(who, day, :riding)) }
  }

  actions + [:record(1, 1, Outing { driver: 1, came: [0, 2] }), :next_day]
}

test "the server agrees with a plain model of a week" (has_small_cars: Bool, actions: Actions)
    with scenarios {
  set_time_limit(5m)
  play(() => {
    Office { ann, bo, cy, di } = open_office()
    var office: List<Coworker> = [ann, bo, cy, di], model = Model {}
    for action in opening(has_small_cars) {
      send(edit office, model, action)
      model.apply(action)
    }

    for action in actions {
      if model.allows(action) {
        send(edit office, model, action)
        model.apply(action)
      } else {
        expect send(edit office, model, action) fails e
          and e.kind is :invalid | :forbidden | :not_found | :signed_out
      }

      expect_agreement(office, model)
    }
  })
}
