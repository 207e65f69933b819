import tasks
import test_tabs { css }
import server/scenarios { wait }
import ./balances
import ./browsing { confirm_removal, open_day, save_correction, shown_aboard, shown_balances }
import ./main { play }
import ./office {
  Annex, Coworker, Office, correct_to, coworker, office_with_trips, open_annex, open_office, roster,
  saved_roster,
}
import ./samples { february }
import ./trips

with scenarios

// The balances of Ann, Bo, Cy and Di, in twelfths of a trip.
fn twelfths(viewer: Coworker) -> List<Int> {
  viewer.client.send(Server.balances.list())[1..5].map(it => it.balance / 30_030)
}

test "correcting or removing a trip moves the balances and the last drive" {
  play(() => {
    Office { ann, bo, cy, di } = office_with_trips()
    expect twelfths(di) == [14, 6, -10, -10]
    correct_to(di, february(26), roster(cy, [bo]))
    expect twelfths(di) == [5, 3, -1, -7]
    expect di.client.send(Server.balances.statement(ann.id)).standing.last_drove == february(23)

    di.removes(february(26))
    expect twelfths(di) == [5, 9, -7, -7]
  })
}

test "a member can't correct or remove a trip, even their own" {
  play(() => {
    Office { ann, bo, .. } = office_with_trips()
    (day, saved) = (february(26), saved_roster(ann, february(26)))
    correcting = Server.corrections.correct(day, 1, Edit.of(saved, roster(ann, [bo])), "Mine")
    expect ann.client.send(correcting) fails e and e.kind is :forbidden
    expect ann.client.send(Server.corrections.remove(day, 1, Seen.of(saved), "Mine")) fails e
      and e.kind is :forbidden
  })
}

test "a correction has to change something" {
  play(() => {
    Office { ann, cy, di, .. } = office_with_trips()
    expect correct_to(di, february(23), roster(ann, [di, cy])) fails e
      and e.message == "That's how the trip is already recorded."
  })
}

test "a late correction or removal doesn't pass to a trip that was recorded in its place" {
  play(() => {
    (Office { ann, bo, cy, di }, day) = (office_with_trips(), february(26))
    saved = saved_roster(di, day)
    removing = Server.corrections.remove(day, 1, Seen.of(saved), "Snow day")
    di.client.send(removing)
    ann.drove(day, [bo, cy, di])

    correcting = Server.corrections.correct(day, 1, Edit.of(saved, roster(ann, [bo])), "Late")
    expect di.client.send(correcting) fails e and e.kind is :not_found
    expect di.client.send(removing) fails e and e.kind is :not_found
    expect saved_roster(di, day, number: 2) == saved
  })
}

test "when two coordinators act on the same trip at once, neither undoes the other" {
  play(() => {
    (Office { ann, bo, di, .. }, ed) = (office_with_trips(), coworker("Ed", 0, :coordinator))
    (day, saved) = (february(26), saved_roster(di, february(26)))
    simulate(only: [], () => {
      replies = tasks.map_index(3, i => match i {
        0 => di.client.post_call(
          Server.corrections.correct(day, 1, Edit.of(saved, roster(ann, [bo])), "One")
        )
        1 => ed.client.post_call(
          Server.corrections.correct(day, 1, Edit.of(saved, roster(bo, [ann])), "Two")
        )
        else => ed.client.post_call(Server.corrections.remove(day, 1, Seen.of(saved), "Three"))
      })

      expect replies.count(reply => reply.status() == 200) == 1
      expect di.client.send(Server.corrections.history(day)).map(it => it.events.size) == [2]
    })
  })
}

test "a correction and a record that both want someone don't both get them" {
  play(() => {
    (Office { ann, bo, cy, di }, flo, day) = (open_office(), open_annex().flo, february(26))
    ann.drove(day, [cy])
    change = Edit.of(saved_roster(di, day), roster(ann, [cy, flo]))
    simulate(only: [], () => {
      replies = tasks.map_index(2, i => match i {
        0 => di.client.post_call(Server.corrections.correct(day, 1, change, "Flo came"))
        else => bo.client.post_call(Server.trips.record(day, roster(bo, [flo])))
      })

      expect replies.count(reply => reply.status() == 200) == 1
      expect di.client.send(Server.balances.statement(flo.id)).entries.size == 1
    })
  })
}

// ## Through the page

test "each of a day's trips keeps its own corrections and reports" with test_tabs {
  play(() => {
    (Office { ann, bo, cy, di }, Annex { ed, flo, gus, .. }) = (open_office(), open_annex())
    day = february(26)
    ann.drove(day, [cy, ed])
    bo.drove(day, [flo])
    eds = open_day(ed, february(26))
    for (driver, text) in [("Ann", "I wasn't in it"), ("Bo", "I was in it")] {
      eds.click(css(`.trip[aria-label^="` + driver + `"] button`))
      eds.type("What's wrong", text)
      eds.click("Send")
    }

    tab = di.client.open_tab("/")
    expect tab.texts(css(".report span")) == [
      "Ed reported a trip on Friday, Feb 26 (Ann drove Cy and Ed): I wasn't in it",
      "Ed reported a trip on Friday, Feb 26 (Bo drove Flo): I was in it",
    ]

    adding_ed = Edit.of(saved_roster(di, day, number: 2), roster(bo, [ed, flo]))
    correcting = Server.corrections.correct(day, 2, adding_ed, "Ed came")
    expect di.client.send(correcting) fails e
      and e.message == "That would put Ed on two trips. Correct the other trip first."
    correct_to(di, day, roster(ann, [cy]))
    _ = di.client.send(correcting)
    expect shown_balances(di) == ["Ann +0.50", "Bo +0.67", "Cy −0.50", "Ed −0.33", "Flo −0.33"]

    correct_to(di, day, roster(cy, [ann]))
    tab.visit("/days/2027-02-26")
    expect tab.texts(css(`[aria-label="Cy's trip"] :is(.report q, .what)`)) == [
      "I wasn't in it",
      "Ann recorded that Ann drove Cy and Ed.",
      "Di corrected it: Ann drove Cy.",
      "Di corrected it: Cy drove Ann.",
    ]

    tab.click(css(`[aria-label="Bo's trip"] button`, text: "Remove this trip"))
    expect tab.is_visible("Bo drove Ed and Flo.")
    confirm_removal(tab)
    expect shown_balances(di) == ["Ann −0.50", "Cy +0.50"]

    bo.drove(day, [gus])
    tab.reload()
    expect tab.texts(css(`[aria-label="Bo's trip"] :is(.report, .what)`))
      == ["Bo recorded that Bo drove Gus."]
    expect tab.texts(css(".removed .report span"))
      == ["Ed reported a removed trip on Friday, Feb 26 (Bo drove Ed and Flo): I was in it"]
  })
}

test "a coordinator corrects and removes a trip, and members see its history" with test_tabs {
  play(() => {
    Office { ann, bo, cy, di } = office_with_trips()
    tab = open_day(di, february(26))
    tab.click("Correct this trip")
    tab.type("Who drove", "Bo")
    tab.click("Cy")
    save_correction(tab, reason: " ")
    expect tab.is_visible("Say what was wrong, in up to 300 characters.")
    save_correction(tab, reason: "Cy was ill")
    expect shown_aboard(tab) == ["Bo", "Ann", "Di"]
    expect tab.texts(css(".aboard .amount")) == ["+0.67", "−0.33", "−0.33"]

    tab.click("Remove this trip")
    confirm_removal(tab, reason: "Wrong day")
    cy.drove(february(26), [bo])

    anns = open_day(ann, february(26))
    expect anns.texts(css(".removed .history .what")) == [
      "Ann recorded that Ann drove Bo, Cy, and Di.",
      "Di corrected it: Bo drove Ann and Di.",
      "Di removed the trip.",
    ]
    expect anns.texts(css(".trip .history .what")) == ["Cy recorded that Cy drove Bo."]
    expect anns.texts(css(".history q")) == ["Cy was ill", "Wrong day"]
    expect not anns.is_visible("Correct this trip") and not anns.is_visible("Remove this trip")
  })
}

test "a form that was opened before someone else's correction doesn't undo it" with test_tabs {
  play(() => {
    Office { bo, cy, di, .. } = office_with_trips()
    tab = open_day(di, february(26))
    tab.click("Correct this trip")
    tab.click("Cy")
    tab.type("What was wrong", "Cy was ill")
    correct_to(coworker("Ed", 0, :coordinator), february(26), roster(bo, [cy]))
    tab.click("Save correction")
    expect tab.has_text(css("dialog"), "while you were editing")
    expect di.client.send(Server.corrections.history(february(26)))[0].events
        .map(it => it.by.shown())
      == ["Ann", "Ed"]
  })
}

test "a trip that's corrected while someone types their reason for removing it isn't removed"
    with test_tabs {
  play(() => {
    Office { bo, cy, di, .. } = office_with_trips()
    tab = open_day(di, february(26))
    tab.click("Remove this trip")
    correct_to(coworker("Ed", 0, :coordinator), february(26), roster(bo, [cy]))

    // The server refuses it, or the page does once the change has reached it.
    (delay, refusal) = each((0s, "since you saw it"), (30s, "since you opened it"))
    wait(delay)
    confirm_removal(tab, reason: "Ann was ill")
    expect tab.has_text(css("dialog"), "this has changed {refusal}")
    expect saved_roster(di, february(26)).driver == bo.id
  })
}
