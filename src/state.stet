// What the server saves, and the rules that it follows. Rows are held in memory, and each change is
// synced to a log on disk before the reply is sent.
import time { Date }
import server/members
import server/saved_state
import server/store
import ../share/units { max_seats }
import ./pool_settings { Settings }
import ./roles { Role }

// A form shows the message that follows each `where`.
pub type UserName = Text
  where not it.is_blank() and it.char_count() <= 100, "Enter a name of up to 100 characters."

// A car's seats include the driver's, and 0 means that there's no car.
pub type Seats = Int where it == 0 or 2 <= it <= max_seats, "Choose from 2 to 15 seats, or no car."

// `seats` is none until they've said.
pub data Person { name: UserName, seats: Seats? = none }

pub type State {
  pub settings: Settings = Settings {},
  pub people: store.Table<Text, Person> = store.Table(),  // by account id
}

pub State is store.Tables

pub const database = saved_state.Database<State>.new()

// Users sign in with an email address that they've shown is theirs. Their session is in a cookie.
pub const store_options: saved_state.Options = saved_state.Options {
  members: members.Options {
    token_transport: :cookie,
    names: :confirmed_emails,
    // So that an admin who leaves can be removed by another. Any admin can then demote or disable
    // the rest, so say that in your README.
    top_role: Role.admin.rank(),
  },
}

pub State is saved_state.Stored {
  keeps_members = true
  keeps_jobs = true
  staff_role = Role.coordinator.rank()  // The lowest rank for an export that takes `Staff`.

  // This runs after every change, whichever mutation, job or sign-up made it. If a rule is broken,
  // nothing is saved. state.tests breaks each one on purpose.
  fn rules(before: State, after: State, edit tx: saved_state.Tx) {
    State { settings, people } = after
    is_coordinator = tx.role >= Role.coordinator.rank()

    tx.guard_rule(
      "only a coordinator changes the settings",
      is_coordinator or settings == before.settings,
    )

    only_own_row = people.all_changes(before.people, (id, _, _) => id == tx.user_id)
    tx.guard_rule("only a coordinator adds or changes someone else", only_own_row or is_coordinator)

    only_own_seats = people.all_changes(before.people, (id, old_person, new_person) => {
      id == tx.user_id or old_person?.seats == new_person?.seats
    })

    tx.guard_rule("only you say how many seats your car has", only_own_seats)
  }
}

pub fn State.name_of(self, id: Str) -> Text {
  @people.get(id)?.name else panic("every account has a person")
}

pub fn State.today(self, now: Moment) -> Date { @settings.date_at(now) }
