import calls { Seen }
import server/access_test { Customer }
import server/scenarios { anonymous }
import server/two_worlds
import ./account { joined, signed_in }
import ./main { play }
import ./office { Office, february, office_with_trips }
import ./people { invited }
import ./reports { OpenReport }

// A carpool's members share its ledger, so this tests the roles. It finds each export by itself.
test "each route refuses those whose role is too low" with scenarios {
  set_time_limit(5m)
  access_test.run(play, set_up_users, [:shared("/*")])
}

// This plays a scene twice, changing only a secret, and fails if any route then sends an outsider
// something different.
test "only coordinators can tell what a member's email address is" with scenarios {
  set_time_limit(5m)
  two_worlds.run(play, worlds => {
    (admin, (bo, _)) = (signed_in("admin"), invited("bo"))
    _ = worlds.secretly_either(
      owner: admin,
      outsiders: [bo, anonymous()],
      () => admin.post_call(Server.people.invite("Ann", "ann@example.com", :member)),
      () => admin.post_call(Server.people.invite("Ann", "amy@example.com", :member)),
    )
  })
}

test "a driver can't tell that their trip has been reported" with scenarios {
  set_time_limit(5m)
  two_worlds.run(play, worlds => {
    Office { ann, cy, .. } = office_with_trips()
    _ = worlds.secretly(
      owner: cy.client,
      outsiders: [ann.client, anonymous()],
      () => cy.client.post_call(Server.reports.send(february(26), "I was ill")),
    )

    guess = OpenReport { day: february(26), author_id: cy.id, author: "Cy", text: "A guess" }
    _ = ann.client.post_call(Server.reports.close(Seen.of(guess)))
  })
}

// List what a lower role may use after `except`, so that a route that's added later is refused too.
const only_for_admins = """
  /_calls/people/* except /_calls/people/list /_calls/people/invite /_calls/people/withdraw
  /_calls/people/set_disabled
  """

// This is called for each of two users, on one server. If the test can't make an export work, it
// prints a line to add here, and a release waits for that.
fn set_up_users(name: Str) -> Customer {
  (user, signed_out, admin) = (joined(name), joined("old-{name}"), signed_in("admin"))
  expect signed_out.post("/_calls/sign_out", "").status() == 204
  ((clerk, _), (leaver, leaver_id)) =
    (invited("clerk-{name}", :coordinator), invited("left-{name}", :coordinator))
  Customer {
    people: [user],
    staff: [copy admin, copy clerk],  // They may see every user's data.
    staff_only: [
      "/_calls/people/*", "/_calls/corrections/correct", "/_calls/corrections/remove",
      "/_calls/pool/update", "/_calls/pool/time_zones",
    ],
    refused: [(signed_out, "/_calls/profile/me"), (clerk, only_for_admins)],
    leavers: [(leaver, admin.new_call(Server.people.set_disabled(leaver_id, true)))],
  }
}
