// Who may do what. Queries and mutations ask here, and don't test the user themselves. An export
// that's only for coordinators takes `Staff`.
import server/backend { User }
import ./roles { Role }
import ./state { Person, State }

pub fn is_coordinator(user: User) -> Bool { user.role >= Role.coordinator.rank() }
pub fn is_admin(user: User) -> Bool { user.role >= Role.admin.rank() }

pub fn own_person(db: State, user: User) -> Person {
  db.people.get(user.id) else panic("every account has a person")
}

pub fn may_record(user: User, driver: Str) -> Bool { driver == user.id or is_coordinator(user) }
