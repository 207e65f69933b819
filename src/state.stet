// What the server saves, and the rules that it follows. Rows are held in memory, and each change is
// synced to a log on disk before the reply is sent.
import time { Date }
import server/members
import server/saved_state
import server/store
import ../share/units { max_seats }
import ./crew { Crew }
import ./ledger { DatedCrew, Ledger }
import ./pool_settings { Settings }
import ./roles { Role }

// A form shows the message that follows each `where`.
pub type UserName = Text
  where not it.is_blank() and it.char_count() <= 100, "Enter a name of up to 100 characters."

pub type Explanation = Text
  where not it.is_blank() and it.char_count() <= 300, "Say what was wrong, in up to 300 characters."

// A car's seats include the driver's, and 0 means that there's no car.
pub type Seats = Int where it == 0 or 2 <= it <= max_seats, "Choose from 2 to 15 seats, or no car."

// `seats` is none until they've said. Someone who leaves keeps their row, since their balance
// stays.
pub data Person { name: UserName, seats: Seats? = none, has_left: Bool = false }

// Someone needs a ride on some day. Only a Trip changes a balance.
pub data Ride { offers_car: Bool }

pub data Trip { crew: Crew, recorded_by: Text, recorded_at: Moment }

// `became` is none if the trip was removed.
pub data Correction { by: Text, at: Moment, reason: Explanation, was: Trip, became: Crew? }

pub type State {
  pub settings: Settings = Settings {},
  pub people: store.Table<Text, Person> = store.Table(),       // by account id
  pub rides: store.Table<(Date, Text), Ride> = store.Table(),  // by day and account id
  pub trips: store.Table<Date, Trip> = store.Table(),

  // Each day's corrections are numbered from 0.
  pub corrections: store.Table<(Date, Int), Correction> = store.Table(),
}

pub State is store.Tables

pub const database = saved_state.Database<State>.new()

// Users sign in with an email address that they've shown is theirs. Their session is in a cookie.
pub const store_options: saved_state.Options = saved_state.Options {
  members: members.Options {
    token_transport: :cookie,
    names: :confirmed_emails,
    // So that an admin who leaves can be removed by another. Any admin can then demote or disable
    // the rest, so say that in your README.
    top_role: Role.admin.rank(),
  },
}

pub State is saved_state.Stored {
  keeps_members = true
  keeps_jobs = true
  staff_role = Role.coordinator.rank()  // The lowest rank for an export that takes `Staff`.

  // This runs after every change, whichever mutation, job or sign-up made it. If a rule is broken,
  // nothing is saved. state.tests breaks each one on purpose.
  fn rules(before: State, after: State, edit tx: saved_state.Tx) {
    State { settings, people, rides, trips, corrections } = after
    is_coordinator = tx.role >= Role.coordinator.rank()

    kept_settings = tx.keeps_rule(
      "only a coordinator changes the settings",
      is_coordinator or settings == before.settings,
    )
    proved require kept_settings

    only_own_row = people.all_changes(before.people, (id, _, _) => id == tx.user_id)
    kept_only_own_row = tx.keeps_rule(
      "only a coordinator adds or changes someone else",
      only_own_row or is_coordinator,
    )
    proved require kept_only_own_row

    only_own_seats = people.all_changes(before.people, (id, old_person, new_person) => {
      id == tx.user_id or old_person?.seats == new_person?.seats
    })

    kept_only_own_seats = tx.keeps_rule("only you say how many seats your car has", only_own_seats)
    proved require kept_only_own_seats

    only_own_ticks = rides.all_changes(before.rides, ((day, id), _, _) => {
      id == tx.user_id and day >= before.today(tx.now)
    })

    kept_only_own_ticks =
      tx.keeps_rule("only you tick your days, and only until they've passed", only_own_ticks)
    proved require kept_only_own_ticks

    by_driver = trips.all_changes(before.trips, (_, old_trip, new_trip) => {
      old_trip is not none
        or (new_trip is some(trip)
          and trip.recorded_by == tx.user_id
          and (is_coordinator or trip.crew.driver == tx.user_id))
    })

    kept_by_driver = tx.keeps_rule("only its driver or a coordinator records a trip", by_driver)
    proved require kept_by_driver

    has_come = trips.all_changes(before.trips, (day, old_trip, _) => {
      old_trip is not none or day <= before.today(tx.now)
    })

    kept_has_come = tx.keeps_rule("no trip is recorded for a day that hasn't come", has_come)
    proved require kept_has_come

    first_stays = trips.all_old_rows(before.trips, _ => is_coordinator)
    kept_first_stays = tx.keeps_rule("only a coordinator changes a saved trip", first_stays)
    proved require kept_first_stays

    is_explained = trips.all_changes(before.trips, (day, old_trip, new_trip) => {
      was = old_trip else return true
      added = corrections.get((day, before.corrections.count_under(day))) else return false
      added.by == tx.user_id and added.was == was and added.became == new_trip?.crew
    })

    kept_is_explained = tx.keeps_rule("a saved trip only changes with a correction", is_explained)
    proved require kept_is_explained

    are_fixed = corrections.all_old_rows(before.corrections, _ => false)
    kept_are_fixed = tx.keeps_rule("corrections are never edited or removed", are_fixed)
    proved require kept_are_fixed
  }

  // A new release also tests these on all the rows that it starts with.
  fn invariants(before: State, after: State, edit checks: saved_state.Checks) {
    State { people, trips, .. } = after

    are_known = trips.all_new_values(
      before.trips,
      trip => trip.crew,
      crew => {
        people.has(crew.driver) and crew.passengers.all(id => people.has(id))
      },
    )
    kept_are_known = checks.keeps_rule("everyone on a trip is in the ledger", are_known)
    proved require kept_are_known

    all_stay = people.all_changes(before.people, (_, _, person) => person is not none)
    kept_all_stay = checks.keeps_rule("nobody drops out of the ledger", all_stay)
    proved require kept_all_stay
  }
}

pub fn State.name_of(self, id: Str) -> Text {
  @people.get(id)?.name else panic("every account has a person")
}

pub fn State.today(self, now: Moment) -> Date { @settings.date_at(now) }

pub fn State.ledger(self) -> Ledger {
  Ledger.of(@trips.all().map(row => DatedCrew { day: row.key(), crew: row.value().crew }))
}
