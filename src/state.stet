// What the server saves, and the rules that it follows. Rows are held in memory, and each change is
// synced to a log on disk before the reply is sent.
import time { Date }
import server/members
import server/private_rows { Private }
import server/saved_state
import server/store
import ../share/naming { Name }
import ../share/units { max_seats }
import ./crew { Crew }
import ./data_rules
import ./ledger { DatedCrew, Ledger }
import ./names
import ./pool_settings { Settings }
import ./roles { Role }

// A form shows the message that follows each `where`.
pub type UserName = Text
  where not it.is_blank() and it.char_count() <= 100, "Enter a name of up to 100 characters."

pub type Explanation = Text
  where not it.is_blank() and it.char_count() <= 300, "Say what was wrong, in up to 300 characters."

// A car's seats include the driver's, and 0 means that there's no car.
pub type Seats = Int where it == 0 or 2 <= it <= max_seats, "Choose from 2 to 15 seats, or no car."

// `seats` is none until they've said. Someone who leaves keeps their row, since their balance
// stays.
pub data Person { name: UserName, seats: Seats? = none, has_left: Bool = false }

pub fn Person.to_name(self) -> Name { Name { bare: @name, has_left: @has_left } }

// Someone needs a ride on some day. Only a Trip changes a balance.
pub data Ride { offers_car: Bool }

pub data Trip { crew: Crew, recorded_by: Text, recorded_at: Moment }

// `became` is none if the trip was removed.
pub data Correction { by: Text, at: Moment, reason: Explanation, was: Trip, became: Crew? }

// What a member says is wrong with a trip. It may blame a coworker, so it's private.
// `named_its_trip` is false if an earlier release saved it, with only its day.
pub data Report { text: Explanation, named_its_trip: Bool = false }

pub type State {
  pub settings: Settings = Settings {},
  pub people: store.Table<Text, Person> = store.Table(),       // by account id
  pub rides: store.Table<(Date, Text), Ride> = store.Table(),  // by day and account id

  // A day's trips are numbered from 1 as they're recorded, and a number is never used again.
  pub trips: store.Table<(Date, Int), Trip> = store.Table(),

  // By day and trip, and then each trip's corrections are numbered from 0.
  pub corrections: store.Table<(Date, Int, Int), Correction> = store.Table(),

  // By day, trip and author.
  pub reports: store.Table<(Date, Int, Text), Private<Report>> = store.Table(),
}

pub State is store.Tables {
  trips as store.key_version(2, by: number_trip)
  corrections as store.key_version(2, by: number_correction)
  reports as store.key_version(2, by: number_report)
}

// Earlier releases had one trip a day, and knew it by its day alone. All that they saved gets trip
// number 0. If they removed a trip and recorded another, both have it, one after the other.
fn number_trip(day: Date) -> (Date, Int)? { (day, 0) }
fn number_correction(key: (Date, Int)) -> (Date, Int, Int)? { (key.0, 0, key.1) }
fn number_report(key: (Date, Text)) -> (Date, Int, Text)? { (key.0, 0, key.1) }

pub const database = saved_state.Database<State>.new()

// Users sign in with an email address that they've shown is theirs. Their session is in a cookie.
pub const store_options: saved_state.Options = saved_state.Options {
  members: members.Options {
    token_transport: :cookie,
    names: :confirmed_emails,
    // So that an admin who leaves can be removed by another. Any admin can then demote or disable
    // the rest, so say that in your README.
    top_role: Role.admin.rank(),
  },
}

pub State is saved_state.Stored {
  keeps_members = true
  keeps_jobs = true
  staff_role = Role.coordinator.rank()  // The lowest rank for an export that takes `Staff`.

  // This runs after every change, whichever mutation, job or sign-up made it. If a rule is broken,
  // nothing is saved. It's also proved that no change breaks one.
  fn rules(before: State, after: State, edit tx: saved_state.Tx) {
    // A new table won't compile until it's listed here, as a reminder to give it rules.
    State { settings: _, people: _, rides: _, trips: _, corrections: _, reports: _ } = after

    kept_settings = tx.keeps_rule(
      "only a coordinator changes the settings",
      data_rules.settings_by_coordinator(before, after, tx),
    )
    proved require kept_settings

    kept_people = tx.keeps_rule(
      "only a coordinator adds or changes someone else",
      data_rules.only_own_row(before, after, tx),
    )
    proved require kept_people

    kept_names = tx.keeps_rule(
      "nobody gets the name of someone who is still in the carpool",
      data_rules.names_differ(before, after),
    )
    proved require kept_names

    kept_seats = tx.keeps_rule(
      "only you say how many seats your car has",
      data_rules.only_own_seats(before, after, tx),
    )
    proved require kept_seats

    kept_ticks = tx.keeps_rule(
      "only you tick your days, and only until they've passed",
      data_rules.only_own_ticks(before, after, tx),
    )
    proved require kept_ticks

    kept_recorder = tx.keeps_rule(
      "only its driver or a coordinator records a trip",
      data_rules.recorded_by_driver(before, after, tx),
    )
    proved require kept_recorder

    kept_signature = tx.keeps_rule(
      "a trip always says who first recorded it, and when",
      data_rules.recorder_is_true(before, after, tx),
    )
    proved require kept_signature

    kept_day = tx.keeps_rule(
      "no trip is recorded for a day that hasn't come",
      data_rules.day_has_come(before, after, tx),
    )
    proved require kept_day

    kept_year = tx.keeps_rule(
      "no trip is recorded for a year before 2000",
      data_rules.day_is_not_too_early(before, after),
    )
    proved require kept_year

    kept_recent = tx.keeps_rule(
      "only a coordinator records a trip more than 14 days back",
      data_rules.old_trip_by_coordinator(before, after, tx),
    )
    proved require kept_recent

    kept_number = tx.keeps_rule(
      "a new trip never takes the place of one that was removed",
      data_rules.number_is_new(before, after),
    )
    proved require kept_number

    kept_first_record = tx.keeps_rule(
      "only a coordinator changes a saved trip",
      data_rules.changed_by_coordinator(before, after, tx),
    )
    proved require kept_first_record

    kept_leavers = tx.keeps_rule(
      "only a coordinator includes someone who has left and has no tick for that day",
      data_rules.unticked_leaver_by_coordinator(before, after, tx),
    )
    proved require kept_leavers

    kept_explained = tx.keeps_rule(
      "a saved trip only changes with a correction",
      data_rules.change_is_explained(before, after, tx),
    )
    proved require kept_explained

    kept_truthful = tx.keeps_rule(
      "a correction says truly who changed a trip, when and how",
      data_rules.correction_is_true(before, after, tx),
    )
    proved require kept_truthful

    kept_corrections = tx.keeps_rule(
      "corrections are never edited or removed",
      data_rules.corrections_are_fixed(before, after),
    )
    proved require kept_corrections

    kept_reports = tx.keeps_rule(
      "only you write your report, and only you or a coordinator close it",
      data_rules.only_own_reports(before, after, tx),
    )
    proved require kept_reports
  }

  // A new release also tests these on all the rows that it starts with.
  fn invariants(before: State, after: State, edit checks: saved_state.Checks) {
    are_known = data_rules.crews_are_known(before, after)
    kept_crews = checks.keeps_rule("everyone on a trip is in the ledger", are_known)
    proved require kept_crews

    all_stay = data_rules.people_stay(before, after)
    kept_people = checks.keeps_rule("nobody drops out of the ledger", all_stay)
    proved require kept_people

    are_apart = data_rules.crews_are_apart(before, after)
    kept_apart = checks.keeps_rule("nobody is on two trips on one day", are_apart)
    proved require kept_apart

    // Those only look at the rows that changed, and that's enough to cover all the rows.
    proved require if before.knows_every_crew()
        and checks.have_passed()
        and are_known
        and all_stay {
      after.knows_every_crew()
    }

    proved require if before.has_nobody_twice() and checks.have_passed() and are_apart {
      after.has_nobody_twice()
    }
  }
}

pub fn State.knows(self, crew: Crew) -> Bool {
  spec has_passengers = every id in crew.passengers { @people.row(id) is not none }
  claim result == (@people.row(crew.driver) is not none and has_passengers)

  @people.has(crew.driver) and crew.passengers.all(id => @people.has(id))
}

// This is true of a new carpool, and `invariants` proves that each change and each start keeps it.
pub spec fn State.knows_every_crew(self) -> Bool {
  every key: (Date, Int) {
    if @trips.row(key) is some(trip) { @knows(trip.crew) }
  }
}

pub proof fn new_carpool_knows_every_crew() { claim State {}.knows_every_crew() }

// So is this.
pub spec fn State.has_nobody_twice(self) -> Bool {
  every key: (Date, Int) {
    every other: Int {
      if other != key.1 and @trips.row(key) is some(a) and @trips.row((key.0, other)) is some(b) {
        every id: Text { not (a.crew.has(id) and b.crew.has(id)) }
      }
    }
  }
}

pub proof fn new_carpool_has_nobody_twice() { claim State {}.has_nobody_twice() }

// A day's trips with their numbers, in the order that they were recorded.
pub fn State.trips_on(self, day: Date) -> List<(Int, Trip)> {
  claim every (number, trip) in result {
    @trips.row((day, number)) is some(saved) and identical(saved, trip)
  }

  claim every number: Int {
    @trips.row((day, number)) is none or (any it in result { it.0 == number })
  }

  rows = @trips.all().under(day).to_list()
  prove every (key, _) in rows { key.0 == day }
  rows.map((((_, number), trip)) => (number, trip))
}

// Whether nobody in this crew is on a trip that day besides the one with this number.
pub fn State.is_apart_from_others(self, day: Date, number: Int, crew: Crew) -> Bool {
  claim result == (every other: Int {
    if other != number and @trips.row((day, other)) is some(trip) {
      every id: Text { not (crew.has(id) and trip.crew.has(id)) }
    }
  })

  @trips_on(day).all(((other, trip)) => other == number or not crew.overlaps(trip.crew))
}

pub fn State.aboard_on(self, day: Date) -> Set<Text> {
  claim every id: Text { result.has(id) == @has_trip_with(day, id) }

  trips = @trips_on(day)
  var aboard = Set<Text>()
  for done, (_, trip) in trips {
    invariant every id: Text {
      aboard.has(id) == (any it in trips[..done] { it.1.crew.has(id) })
    }

    aboard.add(trip.crew.driver)
    for id in trip.crew.passengers { aboard.add(id) }
  }

  aboard
}

pub fn State.is_aboard(self, day: Date, id: Text) -> Bool {
  claim result == @has_trip_with(day, id)

  @trips_on(day).any(((_, trip)) => trip.crew.has(id))
}

pub spec fn State.has_trip_with(self, day: Date, id: Text) -> Bool {
  any number: Int {
    @trips.row((day, number)) is some(trip) and trip.crew.has(id)
  }
}

pub fn State.name_of(self, id: Str) -> Name {
  @people.get(id)?.to_name() else panic("every account has a person")
}

// Whether someone besides `id`, who is still in the carpool, goes by this name.
pub fn State.is_name_taken(self, id: Str, name: Str) -> Bool {
  claim result == (any other_id: Text {
    other_id != id and @people.row(other_id) is some(other) and other.holds_name(name)
  })

  for (other_id, other) in @people.all().to_list() {
    prove @people.row(other_id) == other
    if other_id != id and other.holds_name(name) { return true }
  }

  false
}

fn Person.holds_name(self, name: Str) -> Bool {
  not @has_left and names.key(@name) == names.key(name)
}

// Someone who has left stays among the balances if they were on any trip, so that those add up to
// zero.
pub fn State.is_listed(self, id: Str) -> Bool {
  claim result == @belongs_in_lists(id)

  if @people.get(id)?.has_left == false { return true }
  for row in @trips.all() {
    if row.value().crew.has(id) { return true }
  }

  false
}

pub spec fn State.belongs_in_lists(self, id: Str) -> Bool {
  @people.row(id)?.has_left == false or (any (_, trip) in @trips.entries() { trip.crew.has(id) })
}

pub fn State.today(self, now: Moment) -> Date { @settings.date_at(now) }

pub fn State.ledger(self) -> Ledger {
  claim @agrees_with(result)

  // `map` would copy each crew a second time.
  var crews = List<DatedCrew>()
  for ((day, _), trip) in take @trips.all().to_list() {
    crews.push(DatedCrew { day, crew: take trip.crew })
  }

  prove identical(crews, @trips.entries()
    .map(((key, trip)) => DatedCrew { day: key.0, crew: trip.crew }))
  Ledger.of(crews)
}

pub spec fn State.agrees_with(self, ledger: Ledger) -> Bool {
  every person: Text {
    ledger.balance(person) == @true_balance(person)
      and @is_last_drive(person, ledger.last_drove(person))
  }
}

// Each saved trip that they were on counts once, and no other counts at all.
pub spec fn State.true_balance(self, person: Text) -> Int {
  @trips.entries()
    .filter(((_, trip)) => trip.crew.has(person))
    .sum(((_, trip)) => trip.crew.effect_on(person))
}

// `last` is the day of the latest saved trip that they drove, or none if there isn't one.
pub spec fn State.is_last_drive(self, person: Text, last: Date?) -> Bool {
  happened = last is none
    or (any (key, trip) in @trips.entries() { trip.crew.driver == person and key.0 == last })

  none_is_later = every (key, trip) in @trips.entries() {
    if trip.crew.driver == person { last is some(latest) and latest >= key.0 }
  }

  happened and none_is_later
}
