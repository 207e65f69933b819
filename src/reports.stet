// A member tells the coordinators that a trip looks wrong. Nobody else can read what they wrote.
import calls
import time { Date }
import server/backend { User }
import server/private_rows { Private }
import ../share/naming { Name }
import ./access
import ./roles { Role }
import ./state { Explanation, Report, State }
import ./summaries { TripSummary }
import ./trip_numbers
import ./trips

pub data OpenReport { day: Date, number: Int, author_id: Text, author: Name, text: Text }

// The trip is kept apart from the report, so that correcting one doesn't get in the way of closing
// the other.
pub data ListedReport {
  report: OpenReport,
  trip: TripSummary,  // As it is now, or as it was when it was removed.
  is_removed: Bool,
  may_mean_earlier_trip: Bool,
}

// The reports that the user may read, with the earliest day's first.
export query list(user: User, db: State) -> List<ListedReport> {
  // A member gets just their own, and a coordinator gets them all.
  claim succeeds and every key: (Date, Int, Text) {
    (any it in result {
      (it.report.day, it.report.number, it.report.author_id) == key
    })
      == (db.reports.row(key) is some(stored)
        and (stored.owner == user.id or user.role >= Role.coordinator.rank()))
  }

  db.reports.all().keys().filter_map(key => find(db, user, key))
}

export mutation send(user: User, edit db: State, day: Date, number: Int, text: Explanation) {
  if not db.trips.has((day, number)) { fail calls.invalid(trips.missing_message) }
  if db.reports.has((day, number, user.id)) {
    fail calls.invalid("You've already reported this trip. Withdraw that report to write another.")
  }

  db.reports.insert((day, number, user.id), Private(user.id, Report { text, named_its_trip: true }))
}

// Its author withdraws it, or a coordinator has dealt with it.
export mutation close(user: User, edit db: State, seen: calls.Seen<OpenReport>) {
  OpenReport { day, number, author_id, .. } = seen.value
  listed = find(db, user, (day, number, author_id))
    else fail calls.not_found("That report is no longer open.")
  seen.check_unchanged(listed.report)
  db.reports.remove((day, number, author_id))
}

fn find(db: State, user: User, key: (Date, Int, Text)) -> ListedReport? {
  (day, number, author_id) = key
  stored = try db.reports.get(key)
  report = try access.report(user, stored)
  holders = trip_numbers.holders(db, (day, number))
  last = holders.last() else panic("a trip only goes by a removal")
  ListedReport {
    report: OpenReport { day, number, author_id, author: db.name_of(author_id), text: report.text },
    trip: summaries.summary(db, last.trip.crew),
    is_removed: last.is_removed,
    may_mean_earlier_trip: not report.named_its_trip and holders.size > 1,
  }
}
