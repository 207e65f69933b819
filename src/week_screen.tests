import test_tabs { css }
import server/scenarios { becomes_true, wait }
import ./main { play }
import ./office { Annex, Coworker, Office, all_tick, open_annex, open_office, set_seats }
import ./samples { february, march }

with scenarios, test_tabs

test "the week shows each day's riders and driver, and the banner shows the next trip" {
  play(() => {
    Office { ann, bo, cy, di } = open_office()
    all_tick(march(1), [ann, bo, cy])
    for date in [2, 3] { all_tick(march(date), [ann, bo, di]) }
    all_tick(march(4), [cy, di])
    bo.ticks(march(4), :riding_without_car)
    cy.ticks(march(5))
    bo.drove(march(1), [ann])

    tab = di.client.open_tab("/")
    expect tab.texts(css(".verdict")) == [
      "Bo drove",
      "Needs a second rider",
      "Ann's turn",
      "Ann's turn",
      "1 seat is missing",
      "Needs a second rider",
    ]
    expect tab.texts(css(".likely")) == ["Likely Bo's turn by then, if earlier days go as planned"]
    expect tab.texts(css(".day[aria-current] .name")) == ["Bo", "Ann", "Cy"]
    expect tab.texts(css(".day:nth-child(4) .name")) == ["Bo", "Cy", "Di"]
    expect tab.texts(css(".sign :is(p, h2)")) == [
      "Next trip · Tuesday, Mar 2",
      "You go with Ann",
      "It's Ann's turn to drive, picking up Bo and Di.",
      "Furthest behind of the riders who have enough seats.",
    ]
    expect tab.texts(css(".seat")) == ["A", "B", "D", "", ""]
    expect tab.is_visible("I need a ride on Monday")
    expect not ann.client.open_tab("/").is_visible("I need a ride on Monday")
  })
}

// What the banner says after its date.
fn banner(viewer: Coworker) -> List<Text> {
  viewer.client.open_tab("/").texts(css(".sign :is(h2, p:not(.when))"))
}

test "the banner tells a rider first whom they go with or pick up" {
  play(() => {
    (Office { ann, bo, cy, di }, Annex { ed, flo, gus, .. }) = (open_office(), open_annex())
    all_tick(march(1), [ann, bo, cy, di, ed, flo])
    rest: List<Text> = [
      "The drivers are Ann and Bo.",
      "No car holds everyone. These are the fewest that do, with the furthest behind first.",
    ]

    expect banner(flo)
      == ["You go with Bo", "It's Bo's turn to drive, picking up Di and Flo."] + rest
    expect banner(ann) == ["You pick up Cy and Ed", "It's your turn to drive."] + rest
    expect banner(gus) == ["2 cars are going"] + rest
    expect flo.client.open_tab("/").texts(css(".seat")) == ["B", "D", "F", ""]

    ann.drove(march(1), [cy, ed])
    expect [ann, bo].map(it => it.client.open_tab("/").is_visible("Drove today? Record the trip"))
      == [false, true]
    expect banner(gus) == [
      "It's Bo's turn to drive",
      "Picking up Di and Flo.",
      "Nobody else who's riding has enough seats.",
    ]
  })
}

test "the banner tells a driver who has no passengers that it isn't a trip" {
  play(() => {
    Office { bo, cy, di, .. } = open_office()
    set_seats(bo.client, 2)
    all_tick(march(1), [bo, cy, di])
    expect banner(cy)[..2]
      == ["You're driving alone", "That isn't a trip, so there's nothing to record."]
  })
}

test "ticks change the suggestion on everyone's screen" {
  play(() => {
    Office { ann, bo, .. } = open_office()
    ann.drove(february(26), [bo])
    (anns, bos) = (ann.client.open_tab("/"), bo.client.open_tab("/"))
    anns.click("I need a ride on Monday")
    expect anns.is_visible("Nothing is planned yet")
    wait(5s)
    bos.click("I need a ride on Monday")
    expect bos.is_visible("You pick up Ann")
    expect becomes_true(5s, () => anns.is_visible("You go with Bo"))
    bos.click("I can drive on Monday")
    expect becomes_true(5s, () => anns.is_visible("You pick up Bo"))
    bos.click("I need a ride on Monday")
    expect bos.texts(css(".riders .name")) == ["Ann"]
  })
}

test "a member copies this week's ticks to the next" {
  play(() => {
    ann = open_office().ann
    for date in [2, 4] { ann.ticks(march(date)) }
    tab = ann.client.open_tab("/")
    tab.click("Later week")
    tab.click("Repeat the week before")
    expect tab.is_visible("Next week") and tab.is_visible("Ticked 2 days.")
    expect tab.is_checked("I need a ride on Tuesday")
      and not tab.is_checked("I need a ride on Monday")
  })
}

test "a repeat says so if there's nothing to copy, and past weeks don't offer one" {
  play(() => {
    tab = open_office().ann.client.open_tab("/")
    tab.click("Repeat the week before")
    expect tab.is_visible("The week before has no more ticks to copy.")
    for heading in ["Last week", "Week of Feb 15, 2027"] {
      tab.click("Earlier week")
      expect tab.is_visible(heading) and not tab.is_visible("Repeat the week before")
    }
  })
}

test "a tick shows at once, and goes back if it can't be saved" {
  play(() => {
    tab = open_office().ann.client.open_tab("/")
    tab.set_network(:offline)
    tab.click("I need a ride on Friday")
    expect tab.is_checked("I need a ride on Friday")
    wait(1m)
    expect not tab.is_checked("I need a ride on Friday")
    expect tab.has_text(css("body"), "The server can't be reached")
  })
}

test "the banner says how many seats are missing" {
  play(() => {
    Office { ann, cy, di, .. } = open_office()
    ann.ticks(march(1), :riding_without_car)
    all_tick(march(1), [cy, di])
    tab = cy.client.open_tab("/")
    expect tab.texts(css(".sign h2")) == ["1 seat is missing"]
    expect tab.is_visible("3 need a ride, and the offered cars have 2 seats in all.")
    tab.click("I can drive on Monday")
    expect tab.texts(css(".sign h2")) == ["3 seats are missing"]
    expect tab.is_visible("None of the 3 riders has offered a car.")
  })
}

test "a screen that's left open overnight moves on to the new day" {
  play(() => {
    Office { ann, bo, .. } = open_office()
    all_tick(march(1), [ann, bo])
    wait(14h + 59m)
    tab = ann.client.open_tab("/")
    expect tab.is_visible("You pick up Bo")
    wait(2m)
    expect tab.texts(css(".day[aria-current] a")) == ["Tuesday"]
    expect tab.has_text(css(".alert"), "No trip is recorded for Monday, Mar 1")
  })
}

test "a past day shows each recorded car, and its reminder goes once the last is recorded" {
  play(() => {
    Office { ann, bo, cy, di } = open_office()
    all_tick(march(1), [ann, bo, cy, di])
    ann.drove(march(1), [cy])
    wait(24h)
    (tab, monday) = (bo.client.open_tab("/"), css(".day:nth-child(1) :is(.verdict, .name)"))
    expect tab.texts(monday) == ["Ann drove", "Ann", "Cy", "No trip recorded", "Bo", "Di"]
    expect tab.texts(css(".alert")) == [
      "A car may be missing from Monday, Mar 1, since some who ticked it are on none of its trips.",
    ]

    bo.drove(march(1), [di])
    tab.reload()
    expect tab.texts(monday) == ["Ann drove", "Ann", "Cy", "Bo drove", "Bo", "Di"]
    expect tab.count(css(".alert")) == 0
  })
}
