// People who have left, in a trip's forms.
import test_tabs { BrowserTab, css }
import server/scenarios { wait }
import ./browsing {
  boxes_in_sight, confirm_removal, open_day, press_box, save_correction, shown_aboard,
  shown_balances, ticks_in_sight,
}
import ./main { play }
import ./office { Office, all_tick, coworker, open_office, rename, roster, saved_roster, the_admin }
import ./people
import ./samples { february, march }
import ./trips

with scenarios, test_tabs

const cy_has_left =
  "Cy has left the carpool and has no tick for that day. Ask a coordinator to record this trip."

fn correct_by_pressing(tab: BrowserTab, names: [Str]) {
  tab.click("Correct this trip")
  tab.click(css("dialog summary"))
  for name in names { press_box(tab, name, within: "dialog") }
  save_correction(tab)
}

// ## Whom a form offers

test "only a coordinator's forms offer someone who has left and has no tick" {
  play(() => {
    (Office { ann, bo, cy, di }, has_ridden) = (open_office(), each(false, true))
    if has_ridden { ann.drove(february(25), [cy]) }
    ann.drove(february(26), [bo])
    di.disables(cy)
    expect di.client.open_tab("/balances").screen().contains("Cy") == has_ridden

    day = each(february(24), march(1))
    anns = open_day(ann, day)
    expect boxes_in_sight(anns) == ["Admin", "Ann", "Bo", "Di"]
    expect not anns.screen().contains("Cy") and not anns.is_visible("People who have left")

    dis = open_day(di, day)
    dis.click("People who have left")
    expect dis.texts(css("details label")) == ["Cy (has left)"]
    for step in ["Cy (has left)", "Save trip"] { dis.click(step) }
    expect shown_aboard(dis) == ["Di", "Cy (has left)"]

    dis.visit("/days/2027-02-26")
    correct_by_pressing(dis, ["Cy (has left)"])
    expect shown_aboard(dis) == ["Ann", "Bo", "Cy (has left)"]
  })
}

test "a coordinator records a leaver's first ride, and moves it to another day" {
  play(() => {
    Office { cy, di, .. } = open_office()
    di.disables(cy)
    tab = open_day(di, february(26))
    tab.click("People who have left")
    tab.type("Who drove", "Ann")
    for step in ["Cy (has left)", "Save trip"] { tab.click(step) }
    expect shown_balances(di) == ["Ann +0.50", "Cy −0.50"]

    tab.click("Remove this trip")
    confirm_removal(tab)
    tab.visit("/days/2027-02-25")
    tab.type("Who drove", "Cy (has left)")
    for step in ["Ann", "Save trip"] { tab.click(step) }
    expect shown_balances(di) == ["Ann −0.50", "Cy +0.50"]
  })
}

test "corrections put on someone whose invitation was withdrawn, and put a leaver back" {
  play(() => {
    Office { ann, cy, di, .. } = open_office()
    ann.drove(february(26), [cy])
    di.disables(cy)
    di.client.send(Server.people.withdraw(di.invites("Eve")))

    tab = open_day(di, february(26))
    correct_by_pressing(tab, ["Eve (has left)", "Cy (has left)"])
    expect shown_balances(di) == ["Ann +0.50", "Eve −0.50"]
    correct_by_pressing(tab, ["Cy (has left)"])
    expect shown_balances(di) == ["Ann +0.67", "Cy −0.33", "Eve −0.33"]
    expect boxes_in_sight(tab) == ["Admin", "Bo", "Di"] and tab.count(css("details")) == 0
    expect tab.texts(css("option")) == ["Admin", "Bo", "Di"]
  })
}

test "a box comes out of the fold with the focus when it's ticked, until the form is saved" {
  play(() => {
    Office { ann, cy, di, .. } = open_office()
    ann.drove(february(25), [cy])
    di.disables(cy)

    tab = open_day(di, february(26))
    for step in ["People who have left", "Cy (has left)"] { tab.click(step) }
    expect ticks_in_sight(tab) == ["Cy (has left)", "Di"] and tab.count(css("details")) == 0
    expect tab.is_focused("Cy (has left)")
    tab.press("space")
    expect ticks_in_sight(tab) == ["Di"] and tab.is_focused("Cy (has left)")

    for step in ["Bo", "Save trip"] { tab.click(step) }
    expect boxes_in_sight(tab) == ["Admin", "Ann"]
    expect tab.is_visible("People who have left")
  })
}

test "a coordinator who picks Cy as the driver doesn't credit a Cy who has left" {
  play(() => {
    Office { ann, cy, di, .. } = open_office()
    ann.drove(february(26), [cy])
    di.disables(cy)
    newcomer = coworker("Cyrus", 4)
    rename(newcomer.client, "Cy")

    tab = open_day(di, march(1))
    tab.type("Who drove", "Cy")
    tab.click("Ann")
    tab.click("Save trip")
    expect saved_roster(di, march(1)).driver == newcomer.id
  })
}

// ## Someone who left after a day that they had ticked

test "a member's form shows someone who has left as ticked, only on a day whose tick still stands" {
  play(() => {
    Office { ann, bo, cy, di } = open_office()
    for day in [1, 2] { all_tick(march(day), [ann, bo, cy]) }
    wait(24h)
    di.disables(cy)
    expect ann.drove(march(2), [cy]) fails e and e.message == cy_has_left

    tab = open_day(ann, march(1))
    expect ticks_in_sight(tab) == ["Ann", "Bo", "Cy (has left)"]
    (unticked, charged) = each(("Bo", "Cy"), ("Cy (has left)", "Bo"))
    for step in [unticked, "Save trip"] { tab.click(step) }
    expect shown_balances(di) == ["Ann +0.50", "{charged} −0.50"]
  })
}

test "both forms show a tick for just the people who are saved, whoever has left" {
  play(() => {
    Office { ann, bo, cy, di } = open_office()
    all_tick(march(1), [ann, di])
    for rider in [bo, cy] { rider.ticks(march(1), each(:riding, :not_riding)) }
    wait(24h)
    for rider in [bo, cy] {
      if each(false, true) { di.disables(rider) } else { di.lets_back_in(rider) }
    }

    anns = open_day(ann, march(1))
    recording = ticks_in_sight(anns)
    anns.click("Save trip")

    dis = open_day(di, march(1))
    saved = shown_aboard(dis)
    dis.click("Correct this trip")
    expect recording == saved and ticks_in_sight(dis) == saved
  })
}

test "someone who has left stays in sight, ticked, when another car is recorded" {
  play(() => {
    (Office { ann, bo, cy, di }, ed) = (open_office(), coworker("Ed", 2))
    all_tick(march(1), [ed, ann, cy, di])
    wait(24h)
    di.disables(cy)

    tab = open_day(ed, march(1))
    expect ticks_in_sight(tab) == ["Ann", "Cy (has left)", "Di", "Ed"]
    tab.click("Ann")
    ann.drove(march(1), [bo])
    wait(5s)
    expect ticks_in_sight(tab) == ["Cy (has left)", "Di", "Ed"]

    tab.click("Cy (has left)")
    expect tab.is_visible("Cy (has left)") and ticks_in_sight(tab) == ["Di", "Ed"]
    tab.click("Save trip")
    expect shown_balances(di) == ["Ann +0.50", "Bo −0.50", "Di −0.50", "Ed +0.50"]
  })
}

// ## Someone who leaves while they are ticked in a form

test "someone who leaves while they're ticked in a coordinator's form stays in sight" {
  play(() => {
    Office { cy, di, .. } = open_office()
    tab = open_day(di, february(26))
    tab.type("Who drove", "Ann")
    for name in ["Bo", "Cy"] { tab.click(name) }
    the_admin().disables(cy)
    wait(5s)
    expect ticks_in_sight(tab) == ["Ann", "Bo", "Cy (has left)"]
    expect not tab.is_visible("Untick them")
    tab.click("Save trip")
    expect shown_balances(di) == ["Ann +0.67", "Bo −0.33", "Cy −0.33"]
  })
}

test "a member's open form says that someone who is ticked has left, and can untick them" {
  play(() => {
    Office { cy, di, .. } = open_office()
    tab = open_day(coworker("Ed", 5), march(1))
    for name in ["Bo", "Cy"] { tab.click(name) }
    expect not tab.is_visible("Untick them")
    di.disables(cy)
    wait(5s)
    tab.click("Untick them")
    tab.click("Save trip")
    expect shown_aboard(tab) == ["Ed", "Bo"]
  })
}

test "a member's record is refused if it has someone who left while the form was open" {
  play(() => {
    Office { ann, bo, cy, di } = open_office()
    tab = open_day(ann, march(1))
    for name in ["Bo", "Cy"] { tab.click(name) }
    di.disables(cy)
    wait(each(0s, 5s))  // The page may have heard by now.
    tab.click("Save trip")
    expect tab.has_text(css("form"), cy_has_left)
    expect shown_balances(di).is_empty() and di.client.send(Server.trips.list()).is_empty()

    tab.reload()
    expect boxes_in_sight(tab) == ["Admin", "Ann", "Bo", "Di"]
    expect not tab.is_visible("People who have left")
    di.client.send(Server.trips.record(march(1), roster(ann, [bo, cy])))
    expect shown_balances(di) == ["Ann +0.67", "Bo −0.33", "Cy −0.33"]
  })
}

test "a member's record is refused if someone on it leaves while it's on its way" {
  play(() => {
    Office { ann, cy, di, .. } = open_office()
    all_tick(march(1), [ann, cy])
    tab = open_day(ann, march(1))
    tab.set_network(:late_request(2s))
    tab.click("Save trip")
    di.disables(cy)
    wait(10s)
    expect tab.has_text(css("form"), cy_has_left) and shown_balances(di).is_empty()
  })
}

test "the refusal names each person that it's about, and no longer one who is let back in" {
  play(() => {
    Office { ann, bo, cy, di } = open_office()
    for leaver in [bo, cy] { di.disables(leaver) }
    expect ann.drove(march(1), [cy, di, bo, cy]) fails e
      and e.message.starts_with("Bo and Cy have left the carpool and have no tick")
    di.lets_back_in(bo)
    expect ann.drove(march(1), [bo, cy]) fails e and e.message == cy_has_left
    ann.drove(march(1), [bo])
    expect ann.drove(march(1), [cy]) fails e and e.message.starts_with("Ann has already recorded")
  })
}
