// A member's own name and car.
import calls { Edit }
import server/backend { User }
import ./access
import ./state { Person, Seats, State, UserName }

pub data Profile { name: UserName, seats: Seats? }
pub data Me { id: Text, profile: Profile, is_coordinator: Bool, is_admin: Bool }

fn profile_of(person: Person) -> Profile { Profile { name: person.name, seats: person.seats } }

export query me(user: User, db: State) -> Me {
  Me {
    id: user.id,
    profile: profile_of(db.person(user.id)),
    is_coordinator: access.is_coordinator(user),
    is_admin: access.is_admin(user),
  }
}

export mutation update(user: User, edit db: State, change: Edit<Profile>) -> Profile {
  // The suggestions go by the seats that were typed.
  claim if succeeds {
    db.people.row(user.id) is some(saved)
      and asked_for(old db, user, change) == Profile { name: saved.name, seats: saved.seats }
  }

  // Nobody leaves the carpool, or comes back, by saving their profile.
  claim db.people.row(user.id)?.has_left == (old db).people.row(user.id)?.has_left

  var person = db.person(user.id)
  changed = change.over(profile_of(person))
  check_name_is_free(db, user.id, changed.name)
  person.name = changed.name
  person.seats = changed.seats
  db.people.put(user.id, person)
  changed
}

// What the form asks for, or none if the profile isn't the one that it began from.
spec fn asked_for(db: State, user: User, change: Edit<Profile>) -> Profile? {
  change.over(profile_of(try db.people.get(user.id))) catch _ { return none }
}

// Drivers tick their passengers by name, so two people with one name would get each other's trips.
pub fn check_name_is_free(db: State, id: Str, name: Str) {
  if db.is_name_taken(id, name) {
    fail calls.invalid(
      "Someone else here is called {name}. One of them needs a surname or an initial.",
      field: "name",
    )
  }
}
