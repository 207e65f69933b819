// The form for a new trip.
import test_tabs { css }
import server/scenarios { becomes_true, wait }
import ./browsing { open_day, shown_aboard, ticks_in_sight }
import ./main { play }
import ./office { Annex, Office, all_tick, coworker, open_annex, open_office }
import ./samples { march }

with scenarios, test_tabs

// ## What it begins with

test "the driver starts from the ticks, and records who really came" {
  play(() => {
    Office { ann, bo, cy, .. } = open_office()
    all_tick(march(1), [ann, bo, cy])
    wait(24h)
    tab = cy.client.open_tab("/")
    tab.click("Monday, Mar 1")
    expect tab.texts(css("option")) == ["Cy"]
    expect tab.is_visible("That's more people than Cy has seats for. Is it right?")
    tab.click("Bo")
    expect tab.count(css(".alert")) == 0
    tab.click("Di")
    expect tab.is_visible("With 3 aboard, each owes 1/3 of the trip, and Cy earns all of it.")
    tab.click("Save trip")
    expect shown_aboard(tab) == ["Cy", "Ann", "Di"]
    expect tab.texts(css(".aboard .amount")) == ["+0.67", "−0.33", "−0.33"]
  })
}

test "a form that's saved as it comes records just those who ticked, whoever opens it" {
  play(() => {
    Office { ann, bo, .. } = open_office()
    (ed, is_riding) = (coworker("Ed", 5, each(:member, :coordinator, :admin)), each(true, false))
    all_tick(march(1), [ann, bo])
    if is_riding { ed.ticks(march(1)) }
    wait(each(0h, 24h))

    tab = open_day(ed, march(1))
    tab.click("Save trip")
    aboard: List<Text> = if is_riding { ["Ed", "Ann", "Bo"] } else { [] }
    expect shown_aboard(tab) == aboard
  })
}

test "a coordinator who follows the reminder of other people's trip is asked who drove" {
  play(() => {
    (Office { ann, bo, .. }, ed) = (open_office(), coworker("Ed", 5, :coordinator))
    all_tick(march(1), [ann, bo])
    wait(24h)

    tab = ed.client.open_tab("/")
    tab.click("Monday, Mar 1")
    tab.click("Save trip")
    expect shown_aboard(tab) == []
    tab.type("Who drove", "Bo")
    tab.click("Save trip")
    expect shown_aboard(tab) == ["Bo", "Ann"]
  })
}

test "a form for a past day begins with those who are waiting, if one car holds them" {
  play(() => {
    (Office { ann, bo, .. }, Annex { ed, flo, .. }) = (open_office(), open_annex())
    all_tick(march(1), [ann, bo, ed])
    ann.drove(march(1), [bo])
    flo.ticks(march(1))
    wait(24h)
    tab = ed.client.open_tab("/")
    tab.click("Monday, Mar 1")
    expect ticks_in_sight(tab) == ["Ed", "Flo"]
    tab.click("Save trip")
    tab.click("Week")
    expect tab.count(css(".alert")) == 0
  })
}

test "a form for a past day begins with nobody until one car holds all who are left" {
  play(() => {
    (Office { ann, bo, cy, di }, Annex { ed, flo, .. }) = (open_office(), open_annex())
    all_tick(march(1), [ann, bo, cy, di, ed, flo])
    wait(24h)
    tab = open_day(ann, march(1))
    expect ticks_in_sight(tab) == ["Ann"]
    for step in ["Cy", "Ed", "Save trip"] { tab.click(step) }
    expect ticks_in_sight(open_day(bo, march(1))) == ["Bo", "Di", "Flo"]
  })
}

test "a coordinator records one car after another, each from a fresh form" {
  play(() => {
    (Office { ann, bo, cy, di }, Annex { ed, flo, .. }) = (open_office(), open_annex())
    all_tick(march(1), [ann, bo, cy, di, ed, flo])
    tab = open_day(di, march(1))
    tab.type("Who drove", "Ann")
    for step in ["Cy", "Di", "Save trip"] { tab.click(step) }
    expect tab.texts(css("option")) == ["Choose…", "Admin", "Bo", "Ed", "Flo", "Gus", "Hal"]
    expect ticks_in_sight(tab) == ["Bo", "Ed", "Flo"] and not tab.is_visible("Untick them")
    tab.type("Who drove", "Ed")
    tab.click("Save trip")
    expect shown_aboard(tab) == ["Ann", "Cy", "Di", "Ed", "Bo", "Flo"]
  })
}

// ## Saving it

test "a trip with no passengers is refused in plain words" {
  play(() => {
    tab = open_day(open_office().ann, march(1))
    tab.click("Save trip")
    expect tab.has_text(css("form"), "Tick from 1 to 14 people besides the driver.")
  })
}

test "of two drivers who both press Save, the later one is told, and sees the saved trip" {
  play(() => {
    Office { ann, bo, .. } = open_office()
    all_tick(march(1), [ann, bo])
    (anns, bos) = (open_day(ann, march(1)), open_day(bo, march(1)))
    anns.set_network(:late_request(2s))
    anns.click("Save trip")
    bos.click("Save trip")
    expect becomes_true(10s, () => anns.has_text(css("body"), "Bo has already recorded this day's"))
    expect anns.is_visible("Bo drove") and not anns.is_visible("The trip is recorded.")
  })
}

test "a driver whose request or reply is lost isn't told that someone got there first" {
  play(() => {
    tab = open_day(open_office().ann, march(1))
    tab.click("Bo")
    tab.set_network(each(:lost_request(1), :lost_reply(1), :repeat(1s)))
    tab.click("Save trip")
    expect becomes_true(45s, () => tab.is_visible("The trip is recorded."))
    wait(5s)
    expect tab.is_visible("Ann drove") and not tab.has_text(css("body"), "already recorded")
  })
}
