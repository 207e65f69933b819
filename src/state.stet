// What the server saves, and the rules that it follows. Rows are held in memory, and each change is
// synced to a log on disk before the reply is sent.
import time { Date }
import server/members
import server/private_rows { Private }
import server/saved_state
import server/store
import ../share/naming { Name }
import ../share/units { max_seats }
import ./crew { Crew }
import ./data_rules
import ./ledger { DatedCrew, Ledger }
import ./names
import ./pool_settings { Settings }
import ./roles { Role }

part state_ledger, state_lookups

// A form shows the message that follows each `where`.
pub type UserName = Text
  where not it.is_blank() and it.char_count() <= 100, "Enter a name of up to 100 characters."

pub type Explanation = Text
  where not it.is_blank() and it.char_count() <= 300, "Say what was wrong, in up to 300 characters."

// A car's seats include the driver's, and 0 means that there's no car.
pub type Seats = Int where it == 0 or 2 <= it <= max_seats, "Choose from 2 to 15 seats, or no car."

// `seats` is none until they've said. Someone who leaves keeps their row, since their balance
// stays.
pub data Person { name: UserName, seats: Seats? = none, has_left: Bool = false }

// Someone needs a ride on some day. Only a Trip changes a balance.
pub data Ride { offers_car: Bool }

pub data Trip { crew: Crew, recorded_by: Text, recorded_at: Moment }

// `became` is none if the trip was removed.
pub data Correction { by: Text, at: Moment, reason: Explanation, was: Trip, became: Crew? }

// What a member says is wrong with a trip. It may blame a coworker, so it's private.
// `named_its_trip` is false if an earlier release saved it, with only its day.
pub data Report { text: Explanation, named_its_trip: Bool = false }

pub type State {
  pub settings: Settings = Settings {},
  pub people: store.Table<Text, Person> = store.Table(),       // by account id
  pub rides: store.Table<(Date, Text), Ride> = store.Table(),  // by day and account id

  // A day's trips are numbered from 1 as they're recorded, and a number is never used again.
  pub trips: store.Table<(Date, Int), Trip> = store.Table(),

  // By day and trip, and then each trip's corrections are numbered from 0.
  pub corrections: store.Table<(Date, Int, Int), Correction> = store.Table(),

  // By day, trip and author.
  pub reports: store.Table<(Date, Int, Text), Private<Report>> = store.Table(),
}

pub State is store.Tables {
  trips as store.key_version(2, by: number_trip)
  corrections as store.key_version(2, by: number_correction)
  reports as store.key_version(2, by: number_report)
}

// What was saved before trips had numbers gets the number 0, as trip_numbers.stet explains.
fn number_trip(day: Date) -> (Date, Int)? { (day, 0) }
fn number_correction(key: (Date, Int)) -> (Date, Int, Int)? { (key.0, 0, key.1) }
fn number_report(key: (Date, Text)) -> (Date, Int, Text)? { (key.0, 0, key.1) }

pub const database = saved_state.Database<State>.new()

// Users sign in with an email address that they've shown is theirs. Their session is in a cookie.
pub const store_options: saved_state.Options = saved_state.Options {
  members: members.Options {
    token_transport: :cookie,
    names: :confirmed_emails,
    // So that an admin who leaves can be removed by another. Any admin can then demote or disable
    // the rest.
    top_role: Role.admin.rank(),
  },
}

pub State is saved_state.Stored {
  keeps_members = true
  keeps_jobs = true
  staff_role = Role.coordinator.rank()  // The lowest rank for an export that takes `Staff`.

  // This runs after every change, whichever mutation, job or sign-up made it. If a rule is broken,
  // nothing is saved. It's also proved that no change breaks one.
  fn rules(before: State, after: State, edit tx: saved_state.Tx) {
    // A new table won't compile until it's listed here, as a reminder to give it rules.
    State { settings: _, people: _, rides: _, trips: _, corrections: _, reports: _ } = after

    kept_settings = tx.keeps_rule(
      "only a coordinator changes the settings",
      data_rules.settings_by_coordinator(before, after, tx),
    )
    proved require kept_settings

    kept_people = tx.keeps_rule(
      "only a coordinator adds or changes someone else",
      data_rules.only_own_row(before, after, tx),
    )
    proved require kept_people

    kept_names = tx.keeps_rule(
      "nobody gets the name of someone who is still in the carpool",
      data_rules.names_differ(before, after),
    )
    proved require kept_names

    kept_seats = tx.keeps_rule(
      "only you say how many seats your car has",
      data_rules.only_own_seats(before, after, tx),
    )
    proved require kept_seats

    kept_ticks = tx.keeps_rule(
      "only you tick your days, and only until they've passed",
      data_rules.only_own_ticks(before, after, tx),
    )
    proved require kept_ticks

    kept_recorder = tx.keeps_rule(
      "only its driver or a coordinator records a trip",
      data_rules.recorded_by_driver(before, after, tx),
    )
    proved require kept_recorder

    kept_signature = tx.keeps_rule(
      "a trip always says who first recorded it, and when",
      data_rules.recorder_is_true(before, after, tx),
    )
    proved require kept_signature

    kept_day = tx.keeps_rule(
      "no trip is recorded for a day that hasn't come",
      data_rules.day_has_come(before, after, tx),
    )
    proved require kept_day

    kept_year = tx.keeps_rule(
      "no trip is recorded for a year before 2000",
      data_rules.day_is_not_too_early(before, after),
    )
    proved require kept_year

    kept_recent = tx.keeps_rule(
      "only a coordinator records a trip more than 14 days back",
      data_rules.old_trip_by_coordinator(before, after, tx),
    )
    proved require kept_recent

    kept_number = tx.keeps_rule(
      "a new trip never takes the place of one that was removed",
      data_rules.number_is_new(before, after),
    )
    proved require kept_number

    kept_corrector = tx.keeps_rule(
      "only a coordinator changes a saved trip",
      data_rules.changed_by_coordinator(before, after, tx),
    )
    proved require kept_corrector

    kept_leavers = tx.keeps_rule(
      "only a coordinator includes someone who has left and has no tick for that day",
      data_rules.unticked_leaver_by_coordinator(before, after, tx),
    )
    proved require kept_leavers

    kept_explained = tx.keeps_rule(
      "a saved trip only changes with a correction",
      data_rules.change_is_explained(before, after, tx),
    )
    proved require kept_explained

    kept_truthful = tx.keeps_rule(
      "a correction says truly who changed a trip, when and how",
      data_rules.correction_is_true(before, after, tx),
    )
    proved require kept_truthful

    kept_corrections = tx.keeps_rule(
      "corrections are never edited or removed",
      data_rules.corrections_are_fixed(before, after),
    )
    proved require kept_corrections

    kept_reports = tx.keeps_rule(
      "only you write your report, and only you or a coordinator close it",
      data_rules.only_own_reports(before, after, tx),
    )
    proved require kept_reports
  }

  // A new release also tests these on all the rows that it starts with.
  fn invariants(before: State, after: State, edit checks: saved_state.Checks) {
    are_known = data_rules.crews_are_known(before, after)
    kept_crews = checks.keeps_rule("everyone on a trip is in the ledger", are_known)
    proved require kept_crews

    all_stay = data_rules.people_stay(before, after)
    kept_people = checks.keeps_rule("nobody drops out of the ledger", all_stay)
    proved require kept_people

    are_apart = data_rules.crews_are_apart(before, after)
    kept_apart = checks.keeps_rule("nobody is on two trips on one day", are_apart)
    proved require kept_apart

    // Those only look at the rows that changed, and that's enough to cover all the rows.
    proved require if before.knows_every_crew()
        and checks.have_passed()
        and are_known
        and all_stay {
      after.knows_every_crew()
    }

    proved require if before.has_nobody_twice() and checks.have_passed() and are_apart {
      after.has_nobody_twice()
    }
  }
}

// This is true of a new carpool, and `invariants` proves that each change and each start keeps it.
pub spec fn State.knows_every_crew(self) -> Bool {
  every key: (Date, Int) {
    if @trips.row(key) is some(trip) { @knows(trip.crew) }
  }
}

pub proof fn new_carpool_knows_every_crew() { claim State {}.knows_every_crew() }

// So is this.
pub spec fn State.has_nobody_twice(self) -> Bool {
  every key: (Date, Int) {
    every other: Int {
      if other != key.1 and @trips.row(key) is some(a) and @trips.row((key.0, other)) is some(b) {
        every id: Text { not (a.crew.has(id) and b.crew.has(id)) }
      }
    }
  }
}

pub proof fn new_carpool_has_nobody_twice() { claim State {}.has_nobody_twice() }
