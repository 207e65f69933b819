// A member's own name and car.
import calls { Edit }
import server/backend { User }
import ./access
import ./state { Person, Seats, State, UserName }

pub data Profile { name: UserName, seats: Seats? }
pub data Me { id: Text, profile: Profile, is_coordinator: Bool, is_admin: Bool }

fn profile_of(person: Person) -> Profile { Profile { name: person.name, seats: person.seats } }

export query me(user: User, db: State) -> Me {
  Me {
    id: user.id,
    profile: profile_of(access.own_person(db, user)),
    is_coordinator: access.is_coordinator(user),
    is_admin: access.is_admin(user),
  }
}

export mutation update(user: User, edit db: State, change: Edit<Profile>) -> Profile {
  var person = access.own_person(db, user)
  changed = change.over(profile_of(person))
  person.name = changed.name
  person.seats = changed.seats
  db.people.put(user.id, person)
  changed
}
