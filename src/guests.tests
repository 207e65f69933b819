// Trips with guests: how they count, and how they're shown.
import calls { Edit, Seen }
import tasks
import test_tabs { css }
import server/scenarios { kill, start }
import ./balances
import ./browsing { open_day, shown_aboard, shown_balances }
import ./corrections
import ./main { play }
import ./office {
  Office, all_tick, correct_to, coworker, office_with_guest, open_office, roster, saved_roster,
}
import ./rosters { GuestRow }
import ./samples { february, march }
import ./trips

with scenarios, test_tabs

test "a host's statement has one line with the whole change, and one ride" {
  play(() => {
    Office { cy, .. } = office_with_guest()
    kill()
    start([])
    expect shown_balances(cy) == ["Ann +0.75", "Bo −0.25", "Cy −0.50"]
    statement = cy.client.send(Server.balances.statement(cy.id))
    expect statement.entries.map(it => (it.head_count, it.change)) == [(4, -180_180)]
    expect (statement.standing.drove, statement.standing.rode) == (0, 1)
  })
}

test "a driver's own guests are charged to her, and aren't rides" {
  play(() => {
    Office { ann, bo, .. } = open_office()
    rows: List<GuestRow> = each([ann.brings(2)], [ann.brings(1), bo.brings(0), ann.brings(1)])
    ann.drove(february(26), [bo], guests: rows)
    expect shown_balances(bo) == ["Ann +0.25", "Bo −0.25"]
    expect saved_roster(bo, february(26)).guests == [ann.brings(2)]
    standing = ann.client.send(Server.balances.statement(ann.id)).standing
    expect (standing.drove, standing.rode) == (1, 0)
  })
}

test "a trip needs a coworker as a passenger, and its guests count toward the 15 aboard" {
  play(() => {
    (Office { ann, bo, cy, .. }, day) = (open_office(), february(26))
    expect ann.drove(day, [], guests: [ann.brings(1)]) fails e and e.kind is :invalid

    too_many = "That's 16 aboard with the guests, and a trip has at most 15."
    expect ann.drove(day, [bo, cy], guests: [bo.brings(13)]) fails e and e.message == too_many
    expect ann.drove(day, [bo], guests: [bo.brings(7), bo.brings(7)]) fails e
      and e.message == too_many

    // A typed call can't hold these counts, but any request can.
    post = "\{\"day\": \"{day}\", \"roster\": \{\"driver\": \"{ann.id}\", \"came\": [\"{bo.id}\"], "
      + "\"guests\": [\{\"host\": \"{bo.id}\", \"count\": COUNT}]}}"
    for count in ["14", "-1"] {
      refusal = ann.client.post("/_calls/trips/record", post.replace("COUNT", count))
      expect refusal.status() == 400 and refusal.contains("Enter from 0 to 13 guests.")
    }

    expect ann.client.send(Server.trips.list()).is_empty()
    ann.drove(day, [bo], guests: [bo.brings(13)])
    expect shown_balances(bo) == ["Ann +0.93", "Bo −0.93"]
  })
}

test "nobody is charged for a guest in a car that they weren't in" {
  play(() => {
    Office { ann, bo, cy, di } = office_with_guest()
    host = each(cy.id, "", "stranger")
    without_host = roster(ann, [bo], guests: [GuestRow { host, count: 1 }])
    expect di.client.send(Server.trips.record(february(25), without_host)) fails e
      and e.message == "A guest's host has to be aboard."
    expect correct_to(di, february(26), without_host) fails e
      and e.message == "A guest's host has to be aboard."
    expect shown_balances(di) == ["Ann +0.75", "Bo −0.25", "Cy −0.50"]
  })
}

test "a change of guests is enough for a correction, but listing them another way isn't" {
  play(() => {
    (Office { ann, bo, cy, di }, day) = (office_with_guest(), february(26))
    correct_to(di, day, roster(ann, [bo, cy], guests: [cy.brings(2), bo.brings(1)]))
    expect shown_balances(di) == ["Ann +0.83", "Bo −0.33", "Cy −0.50"]
    same = roster(ann, [cy, bo], guests: [bo.brings(1), cy.brings(1), ann.brings(0), cy.brings(1)])
    expect correct_to(di, day, same) fails e
      and e.message == "That's how the trip is already recorded."
  })
}

test "a member can't change a saved trip's guests" {
  play(() => {
    (Office { ann, bo, cy, .. }, day) = (office_with_guest(), february(26))
    changed = roster(ann, [bo, cy], guests: [bo.brings(1)])
    expect correct_to(ann, day, changed) fails e and e.kind is :forbidden
    expect ann.client.send(Server.trips.record(day, changed)) fails e and e.kind is :invalid
    expect saved_roster(ann, day).guests == [cy.brings(1)]
  })
}

test "of several changes at once to a trip's guests, one is saved, and the rest are out of date" {
  play(() => {
    (Office { ann, bo, cy, di }, ed) = (office_with_guest(), coworker("Ed", 0, :coordinator))
    (day, saved) = (february(26), saved_roster(di, february(26)))
    changes =
      [bo.brings(1), cy.brings(2)].map(row => Edit.of(saved, roster(ann, [bo, cy], guests: [row])))
    simulate(only: [], () => {
      replies = tasks.map_index(3, i => match i {
        0 => di.client.post_call(Server.corrections.correct(day, 1, changes[0], "Bo's"))
        1 => ed.client.post_call(Server.corrections.correct(day, 1, changes[1], "Two came"))
        else => ed.client.post_call(Server.corrections.remove(day, 1, Seen.of(saved), "Snow"))
      })

      expect replies.count(reply => reply.status() == 200) == 1
      expect di.client.send(Server.balances.statement(cy.id)).standing.balance
        == [-90_090, -216_216, 0][replies.find_where(reply => reply.status() == 200) else never]
    })
  })
}

test "a guest's part moves their host up the line, until the trip is removed" {
  play(() => {
    Office { bo, cy, di, .. } = office_with_guest()
    all_tick(march(2), [bo, cy])
    tab = open_day(di, march(2))
    expect tab.is_visible("Cy with Bo")
    expect tab.is_visible("Furthest behind of the riders who have enough seats.")

    di.removes(february(26))
    expect shown_balances(di) == []
    tab.reload()
    expect tab.is_visible("Bo with Cy")
    expect tab.is_visible("Tied with others who have never driven, and first by name.")
  })
}

test "a guest is shown with their host, and is in every head count" {
  play(() => {
    Office { cy, .. } = office_with_guest()
    tab = open_day(cy, february(26))
    expect tab.is_visible("With 4 aboard, each owes 1/4 of the trip, and Ann earns all of it.")
    expect shown_aboard(tab) == ["Ann", "Bo", "Cy and 1 guest"]
    expect tab.texts(css(".aboard .amount")) == ["+0.75", "−0.25", "−0.50"]

    tab.visit("/?week=2027-02-26")
    expect tab.texts(css(".riders .name")) == ["Ann", "Bo", "Cy and 1 guest"]
    expect tab.texts(css(".riders .avatar")) == ["A", "B", "C"]
    tab.visit("/trips")
    expect tab.texts(css("tbody tr > *")) == ["Fri, Feb 26, 2027", "Ann", "Bo, Cy and 1 guest", "4"]
    tab.visit("/balances/{cy.id}")
    expect tab.texts(css("tbody tr > *")) == ["Fri, Feb 26, 2027", "Ann", "4", "−0.50", "−0.50"]
    expect tab.texts(css(".stats dd")) == ["−0.50", "0", "1", "Never"]
  })
}

test "the driver's guests are shown as hers, in a report and in a removed trip too" {
  play(() => {
    (Office { ann, bo, cy, di }, day) = (open_office(), february(26))
    ann.drove(day, [bo, cy, di], guests: [ann.brings(2), cy.brings(1)])
    tab = di.client.open_tab("/trips")
    expect tab.texts(css("tbody tr > :not(:first-child)"))
      == ["Ann and 2 guests", "Bo, Cy and 1 guest, Di", "7"]
    for address in ["/?week=2027-02-26", "/days/2027-02-26"] {
      tab.visit(address)
      expect tab.texts(css(":is(.riders, .aboard) .name"))
        == ["Ann and 2 guests", "Bo", "Cy and 1 guest", "Di"]
    }

    crew = "Ann, with 2 guests, drove Bo, Cy and 1 guest, and Di"
    bo.reports(day, "It snowed")
    di.removes(day)
    tab.reload()
    expect tab.texts(css(".removed :is(hgroup p, .report span, .what)")) == [
      "It said that {crew}.",
      "Bo reported a removed trip on Friday, Feb 26 ({crew}): It snowed",
      "Ann recorded that {crew}.",
      "Di removed the trip.",
    ]
  })
}
