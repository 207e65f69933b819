// Who may do what. Queries and mutations ask here, and don't test the user themselves. An export
// that's only for coordinators takes `Staff`.
import time { Date }
import server/backend { User }
import server/private_rows { Private }
import ./roles { Role }
import ./state { Report, State }

pub fn is_coordinator(user: User) -> Bool { user.role >= Role.coordinator.rank() }
pub fn is_admin(user: User) -> Bool { user.role >= Role.admin.rank() }

pub fn may_record(user: User, driver: Str) -> Bool { driver == user.id or is_coordinator(user) }

// A member's trips have to be recent, since nobody would notice a charge on an older day.
pub const max_days_back = 14

pub fn may_go_back_to(user: User, day: Date, today: Date) -> Bool {
  today.day_number() - day.day_number() <= max_days_back or is_coordinator(user)
}

// Someone who has left can't sign in to see a charge, or to report it.
pub fn may_include(db: State, user: User, day: Date, id: Text) -> Bool {
  db.people.get(id)?.has_left == false or db.rides.has((day, id)) or is_coordinator(user)
}

// This is the only way to look inside a report.
pub fn report(user: User, stored: Private<Report>) -> read Report? {
  from stored

  claim (result is not none) == (stored.owner == user.id or user.role >= Role.coordinator.rank())

  if stored.owner != user.id and not is_coordinator(user) { return none }
  stored.read(private_rows.read_as(stored.owner))
}
