// A member tells the coordinators that a trip looks wrong. Nobody else can read what they wrote.
import calls
import time { Date }
import server/backend { User }
import server/private_rows { Private }
import ./access
import ./roles { Role }
import ./state { Explanation, Report, State }
import ./trips

pub data OpenReport { day: Date, number: Int, author_id: Text, author: Text, text: Text }

// The reports that the user may read, with the earliest day's first.
export query list(user: User, db: State) -> List<OpenReport> {
  // A member gets just their own, and a coordinator gets them all.
  claim succeeds and every key: (Date, Int, Text) {
    (any report in result { (report.day, report.number, report.author_id) == key })
      == (db.reports.row(key) is some(stored)
        and (stored.owner == user.id or user.role >= Role.coordinator.rank()))
  }

  db.reports.all().keys().filter_map(key => find(db, user, key))
}

export mutation send(user: User, edit db: State, day: Date, number: Int, text: Explanation) {
  if not db.trips.has((day, number)) { fail calls.invalid(trips.missing_message) }
  if db.reports.has((day, number, user.id)) {
    fail calls.invalid("You've already reported this trip. Withdraw that report to write another.")
  }

  db.reports.insert((day, number, user.id), Private(user.id, Report { text }))
}

// Its author withdraws it, or a coordinator has dealt with it.
export mutation close(user: User, edit db: State, seen: calls.Seen<OpenReport>) {
  OpenReport { day, number, author_id, .. } = seen.value
  report = find(db, user, (day, number, author_id))
    else fail calls.not_found("That report is no longer open.")
  seen.check_unchanged(report)
  db.reports.remove((day, number, author_id))
}

fn find(db: State, user: User, key: (Date, Int, Text)) -> OpenReport? {
  (day, number, author_id) = key
  stored = try db.reports.get(key)
  report = try access.report(user, stored)
  OpenReport { day, number, author_id, author: db.name_of(author_id), text: report.text }
}
