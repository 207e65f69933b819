// A member tells the coordinators that a trip looks wrong. Nobody else can read what they wrote.
import calls
import time { Date }
import server/backend { User }
import server/private_rows { Private }
import ./access
import ./roles { Role }
import ./state { Explanation, Report, State }

pub data OpenReport { day: Date, author_id: Text, author: Text, text: Text }

// The reports that the user may read, with the earliest day's first.
export query list(user: User, db: State) -> List<OpenReport> {
  // A member gets just their own, and a coordinator gets them all.
  claim succeeds and every key: (Date, Text) {
    (any report in result { (report.day, report.author_id) == key })
      == (db.reports.row(key) is some(stored)
        and (stored.owner == user.id or user.role >= Role.coordinator.rank()))
  }

  db.reports.all().keys().filter_map(((day, author_id)) => find(db, user, day, author_id))
}

export mutation send(user: User, edit db: State, day: Date, text: Explanation) {
  if not db.trips.has(day) {
    fail calls.invalid("That day has no trip. It may have just been removed.")
  }

  if db.reports.has((day, user.id)) {
    fail calls.invalid("You've already reported this trip. Withdraw that report to write another.")
  }

  db.reports.insert((day, user.id), Private(user.id, Report { text }))
}

// Its author withdraws it, or a coordinator has dealt with it.
export mutation close(user: User, edit db: State, seen: calls.Seen<OpenReport>) {
  OpenReport { day, author_id, .. } = seen.value
  report =
    find(db, user, day, author_id) else fail calls.not_found("That report is no longer open.")
  seen.check_unchanged(report)
  db.reports.remove((day, author_id))
}

fn find(db: State, user: User, day: Date, author_id: Text) -> OpenReport? {
  stored = try db.reports.get((day, author_id))
  report = try access.report(user, stored)
  OpenReport { day, author_id, author: db.name_of(author_id), text: report.text }
}
