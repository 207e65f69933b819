import test_tabs { css }
import server/scenarios { anonymous, checkpoint, kill, start, wait }
import ./browsing { open_day, shown_aboard, shown_balances }
import ./main { play }
import ./office {
  Office, all_tick, correct_to, coworker, id_of, invited, mailed_code, open_office, roster,
  signed_in, the_admin,
}
import ./people
import ./reset
import ./rosters { Roster }
import ./samples { february, march }
import ./trips

test "an admin invites someone as a coordinator, demotes them, and disables them"
    with scenarios, test_tabs {
  play(() => {
    (office, since) = (signed_in("admin").open_tab("/account"), checkpoint())
    office.click("People")
    office.type("Their name", "ann")
    office.type("Their email", "ann@example.com")
    office.type("Their role", "coordinator")
    office.click("Invite")
    anonymous().send(Server.reset.set_password(mailed_code("ann", since), "a-password"))

    ann = signed_in("ann")
    expect ann.send(Server.people.list()).size == 2
    office.reload()
    office.click("Change ann@example.com")
    office.click("Make member")
    expect ann.send(Server.people.list()) fails e and e.kind is :forbidden
    office.click("Change ann@example.com")
    office.click("Disable account")
    office.click("Disable")
    expect ann.send(Server.people.list()) fails e and e.kind is :signed_out
  })
}

test "coordinators can't give a role, or change their equals or an admin" with scenarios {
  play(() => {
    ((ann, _), _) = (invited("ann", :coordinator), invited("bo", :coordinator))
    inviting = Server.people.invite("cy", "cy@example.com", :coordinator)
    expect ann.send(inviting) fails e and e.kind is :forbidden
    for person in ann.send(Server.people.list()) {
      expect ann.send(Server.people.set_disabled(person.id, true)) fails e and e.kind is :forbidden
    }
  })
}

test "an admin can disable another, even the first, but not themselves" with scenarios {
  play(() => {
    ((ann, ann_id), first) = (invited("ann", :admin), signed_in("admin"))
    ann.send(Server.people.set_disabled(id_of(ann, "admin"), true))
    expect first.send(Server.people.list()) fails e and e.kind is :signed_out
    expect ann.send(Server.people.set_disabled(ann_id, true)) fails e and e.kind is :forbidden
  })
}

test "each admin that the settings add has a name of their own" with scenarios {
  play(() => {
    for admin in ["second", "third"] {
      kill()
      start(["ADMIN_EMAIL={admin}@example.com"])
    }

    expect signed_in("third").send(Server.people.list()).map(it => it.bare_name.text).sorted()
      == ["Admin", "Admin 2", "Admin 3"]
  })
}

// Their name is free for a newcomer to take. The lists of balances and people have a note instead.
test "wherever someone who has left is named, it says so" with scenarios, test_tabs {
  play(() => {
    (Office { ann, bo, di, .. }, leaver) = (open_office(), coworker("Zed", 4, :coordinator))
    all_tick(march(1), [ann, leaver])
    leaver.drove(february(25), [ann])
    ann.drove(february(26), [bo])
    correct_to(leaver, february(26), roster(ann, [leaver]))
    leaver.reports(february(25), "Wrong day")
    wait(24h)
    the_admin().disables(leaver)

    addresses: List<Text> = [
      "/",
      "/?week=2027-02-25",
      "/days/2027-02-25",
      "/days/2027-02-26",
      "/days/2027-03-01",
      "/trips",
      "/balances/{ann.id}",
      "/balances/{leaver.id}",
    ]

    for address in addresses {
      screen = di.client.open_tab(address).screen().replace("(Zed)", "")  // That's an avatar.
      expect screen.contains("Zed")
      expect not screen.replace("Zed (has left)", "").contains("Zed")
    }
  })
}

test "a pending invitation keeps its balance when it's sent again, and a withdrawn one doesn't"
    with scenarios, test_tabs {
  play(() => {
    Office { ann, di, .. } = open_office()
    eves_ride = Roster { driver: ann.id, came: [di.invites("Eve")] }
    ann.client.send(Server.trips.record(february(26), eves_ride))
    inviting_eva = Server.people.invite("Eva", "Eve@example.com", :member)
    di.client.send(inviting_eva)
    expect shown_balances(di) == ["Ann +0.50", "Eva −0.50"]

    tab = di.client.open_tab("/people")
    for step in ["Change Eve@example.com", "Withdraw invitation"] { tab.click(step) }
    di.client.send(inviting_eva)
    tab.visit("/balances")
    expect tab.texts(css("tbody tr:has(.behind) :is(a, small, .amount)"))
      == ["Eva", "Has left", "−0.50"]
    expect tab.texts(css("tbody a")) == ["Eva", "Admin", "Bo", "Cy", "Di", "Eva", "Ann"]
    expect tab.texts(css("tbody tr:nth-child(6) :is(small, .amount)"))
      == ["Hasn't said if they have a car", "0.00"]
    tab.visit("/trips")
    expect tab.texts(css("tbody td:nth-child(3)")) == ["Eva (has left)"]
  })
}

test "someone who is let back in has their plain name and their balance, but not their tick"
    with scenarios, test_tabs {
  play(() => {
    Office { ann, cy, di, .. } = open_office()
    ann.drove(february(26), [cy])
    all_tick(march(2), [ann, cy])
    tab = di.client.open_tab("/people")
    for step in ["Change Cy@example.com", "Disable account", "Disable"] { tab.click(step) }
    for address in ["/days/2027-02-26", "/?week=2027-02-26"] {
      expect di.client.open_tab(address).texts(css(":is(.aboard, .riders) :is(.avatar, .name)"))
        == ["A", "Ann", "C", "Cy (has left)"]
    }

    for step in ["Change Cy@example.com", "Let back in"] { tab.click(step) }
    expect shown_aboard(open_day(di, february(26))) == ["Ann", "Cy"]
    expect shown_balances(di) == ["Ann +0.50", "Cy −0.50"]
    tab.visit("/days/2027-03-02")
    expect tab.is_visible("No driver yet") and tab.texts(css(".line .name")) == ["Ann"]
  })
}
