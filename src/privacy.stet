// Proves that trying to send or close a report tells a member nothing about anyone else's. Nothing
// calls this code. src/access.tests tests the same of every other route.
import calls { Seen }
import time { Date }
import server/backend { User }
import server/private_rows { Private }
import ./reports { OpenReport }
import ./roles { Role }
import ./state { Explanation, Report, State }

pub type Attempt = send(day: Date, number: Int, text: Explanation) | close(Seen<OpenReport>)

fn make(edit db: State, user: User, attempt: Attempt) {
  match attempt {
    :send(day, number, text) => reports.send(user, edit db, day, number, text)
    :close(seen) => reports.close(user, edit db, seen)
  }
}

fn refusal_of<E>(call: fn() fails E) -> E? {
  call() catch refusal { return refusal }
  none
}

// A member gets the same answer whether or not `author` has reported that trip.
pub fn hidden_report_changes_no_answer(
  edit db: State,
  user: User,
  attempt: Attempt,
  day: Date,
  number: Int,
  author: Text,
  report: Report,
) -> ProofOnly<Bool> fails nothing {
  claim result

  if user.id == author or user.role >= Role.coordinator.rank() { return proof_only(true) }

  var reported = copy db

  // allow(lost-edit): this copy is only compared, and never saved.
  reported.reports.put((day, number, author), Private(author, report))
  db.reports.remove((day, number, author))

  with_report = refusal_of(() => make(edit reported, user, attempt))
  without_report = refusal_of(() => make(edit db, user, attempt))
  proof_only(identical(without_report, with_report))
}
