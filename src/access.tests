import calls { Edit, Seen }
import server/access_test { Customer }
import server/request_search
import server/scenarios { TestClient, anonymous, checkpoint }
import server/two_worlds
import ../share/naming { Name }
import ./balances
import ./corrections
import ./main { play }
import ./office {
  Office, all_tick, correct_to, coworker, id_of, invited, joined, mailed_code, office_with_trips,
  roster, saved_roster, set_seats, signed_in,
}
import ./people
import ./reports { OpenReport }
import ./reset
import ./rosters { GuestRow, Roster }
import ./samples { february, march }
import ./trips

// A carpool's members share its ledger, so this tests the roles. It finds each export by itself.
test "each route refuses those whose role is too low" with scenarios {
  set_time_limit(5m)
  access_test.run(play, set_up_users, [:shared("/*")])
}

test "no request breaks a rule or makes the server panic" (seed: request_search.Seed)
    with scenarios {
  set_time_limit(10m)
  request_search.run(play, seed, set_up_users)
}

// This plays a scene twice, changing only a secret, and fails if any route then sends an outsider
// something different.
test "only coordinators can tell what a member's email address is" with scenarios {
  set_time_limit(5m)
  two_worlds.run(play, worlds => {
    (admin, (bo, bo_id)) = (signed_in("admin"), invited("bo"))
    _ = worlds.secretly_either(
      owner: admin,
      outsiders: [bo, anonymous()],
      () => admin.post_call(Server.people.invite("Ann", "ann@example.com", :member)),
      () => admin.post_call(Server.people.invite("Ann", "amy@example.com", :member)),
    )

    // Bo drives Ann, and then each outsider tries each write about that trip.
    (day, everyone) = (february(26), bo.send(Server.balances.list()))
    ann = everyone.first_where(it => it.bare_name.text == "Ann") else panic("Ann isn't listed")
    saved = Roster { driver: bo_id, came: [ann.id, bo_id].sorted() }
    bo.send(Server.trips.record(day, saved))
    for outsider in [bo, anonymous()] {
      change = Edit.of(saved, Roster { ..saved, driver: ann.id })
      _ = outsider.post_call(Server.corrections.correct(day, 1, change, "Ann drove"))
      _ = outsider.post_call(Server.corrections.remove(day, 1, Seen.of(saved), "Ann was ill"))

      // For Bo, the first day has no trip, the second is accepted, and the third is a repeat.
      for reported in [february(25), day, day] {
        _ = outsider.post_call(Server.reports.send(reported, 1, "Ann was ill"))
      }
    }

    expect bo.send(Server.reports.list()).size == 1
  })
}

test "a driver can't tell that their trip has been reported" with scenarios {
  set_time_limit(5m)
  two_worlds.run(play, worlds => {
    Office { ann, cy, .. } = office_with_trips()
    _ = worlds.secretly(
      owner: cy.client,
      outsiders: [ann.client, anonymous()],
      () => cy.client.post_call(Server.reports.send(february(26), 1, "I was ill")),
    )

    guess = OpenReport {
      day: february(26),
      number: 1,
      author_id: cy.id,
      author: Name { bare: "Cy" },
      text: "A guess",
    }

    _ = ann.client.post_call(Server.reports.close(Seen.of(guess)))
    ann.reports(february(26), "My own report")
  })
}

// List what a lower role may use after `except`, so that a route that's added later is refused too.
const only_for_admins = """
  /_calls/people/* except /_calls/people/list /_calls/people/invite /_calls/people/withdraw
  /_calls/people/set_disabled
  """

const only_for_coordinators: List<Text> = [
  "/_calls/people/*",
  "/_calls/corrections/correct",
  "/_calls/corrections/remove",
  "/_calls/pool/update",
  "/_calls/pool/time_zones",
]

const only_for_members = """
  /_calls/* except /_calls/account/sign_in /_calls/account/join /_calls/reset/* /_calls/session
  /_calls/sign_out /_calls/live
  """

// This is called for each of two users, on one server. It makes a call of each export whose
// arguments the tests couldn't guess. The search replays these calls, and even an extra query here
// changes what it manages to save. So after an edit, compare what a run lists as "Not tested".
fn set_up_users(name: Str) -> Customer {
  (member, coordinator) = (coworker(name, 4), coworker("clerk-{name}", 5, :coordinator))
  (signed_out, leaver) = (joined("old-{name}"), coworker("left-{name}", 0, :coordinator))
  admin = signed_in("admin")

  // An edit is refused unless its record is as it was seen. So the seats and the trip end as they
  // began, and the search can replay these.
  set_seats(member.client, 5)
  set_seats(member.client, 4)
  day = february(if name == access_test.names[0] { 25 } else { 26 })
  guests: List<GuestRow> = [member.brings(1)]
  member.drove(day, [leaver], guests: guests)
  coordinator.client.send(
    Server.corrections.remove(day, 1, Seen.of(saved_roster(member, day)), name)
  )
  member.drove(day, [leaver], guests: guests)
  changed = roster(member, [coordinator, leaver], guests: [leaver.brings(2)])
  correct_to(coordinator, day, changed, number: 2)
  correct_to(coordinator, day, roster(member, [leaver], guests: guests), number: 2)
  member.client.send(Server.reports.send(day, 2, name))
  all_tick(march(2), [member, coordinator, leaver])

  admin.send(Server.people.invite("typo-{name}", "typo-{name}@example.com", :member))
  admin.send(Server.people.withdraw(id_of(admin, "typo-{name}")))

  // This leaves an invitation for the search to withdraw.
  admin.send(Server.people.invite("typo-{name}", "typo-{name}@example.com", :member))
  _ = id_of(admin, "typo-{name}")

  // The search can't read mail. So it's shown a reset that works, and a code that's still good.
  expect reset_password(member.client, "left-{name}", "another-password") == 200
  expect reset_password(member.client, "old-{name}", "short") == 400

  expect signed_out.post("/_calls/sign_out", "").status() == 204
  admin.send(Server.people.set_disabled(leaver.id, true))
  Customer {
    people: [member.client],
    staff: [admin, coordinator.client],
    staff_only: only_for_coordinators,
    refused: [
      (signed_out, only_for_members),
      (leaver.client, only_for_members),
      (coordinator.client, only_for_admins),
    ],
  }
}

// Returns the reply's status.
fn reset_password(client: TestClient, name: Str, password: Str) -> Int {
  since = checkpoint()
  client.send(Server.reset.send_link("{name}@example.com"))
  client.post_call(Server.reset.set_password(mailed_code(name, since), password)).status()
}
