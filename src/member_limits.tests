// The trips that a member has to leave to a coordinator.
import test_tabs { css }
import time { Date }
import server/scenarios { wait }
import ./browsing {
  boxes_in_sight, open_day, save_correction, shown_aboard, shown_balances, ticks_in_sight,
}
import ./main { play }
import ./office { Office, all_tick, change_settings, correct_to, coworker, open_office, roster }
import ./reports
import ./samples { february, march }
import ./trips

with scenarios, test_tabs

const too_old = "That day is more than 14 days ago. Ask a coordinator to record its trip."

test "a member records a trip up to 14 days back, and no further" {
  play(() => {
    Office { ann, bo, .. } = open_office()
    ann.drove(february(15), [bo])
    for day in [february(14), Date.of(2003, 6, 2) else never] {
      expect ann.drove(day, [bo]) fails e and e.message == too_old
    }

    expect shown_balances(ann) == ["Ann +0.50", "Bo −0.50"]
  })
}

test "an older day's page sends a member to a coordinator, who has the form" {
  play(() => {
    Office { ann, di, .. } = open_office()
    closed = open_day(ann, february(14))
    expect closed.is_visible(too_old) and closed.count(css("form")) == 0
    for tab in [open_day(ann, february(15)), open_day(di, february(14))] {
      expect tab.is_visible("Save trip") and not tab.is_visible(too_old)
    }
  })
}

test "an older day that has a trip still sends a member who isn't on it to a coordinator" {
  play(() => {
    Office { ann, bo, cy, di } = open_office()
    di.client.send(Server.trips.record(february(14), roster(ann, [bo])))
    closed = open_day(cy, february(14))
    expect closed.is_visible(too_old) and closed.count(css("form")) == 0
  })
}

test "a coordinator records and corrects a trip of any age, and a member can report it" {
  play(() => {
    (Office { ann, bo, cy, di }, day) = (open_office(), Date.of(2003, 6, 2) else never)
    di.client.send(Server.trips.record(day, roster(ann, [bo])))
    expect bo.drove(day, [ann]) fails e and e.message.starts_with("Di has already recorded")
    expect shown_balances(bo) == ["Ann +0.50", "Bo −0.50"]

    tab = bo.client.open_tab("/days/2003-06-02")
    expect not tab.is_visible(too_old)
    tab.click("Report a mistake")
    tab.type("What's wrong", "Cy came too")
    tab.click("Send")
    expect di.client.send(Server.reports.list()).map(it => it.report.text) == ["Cy came too"]
    correct_to(di, day, roster(ann, [bo, cy]))
    expect shown_balances(bo) == ["Ann +0.67", "Bo −0.33", "Cy −0.33"]
  })
}

test "the 14 days are counted in the carpool's time zone" {
  play(() => {
    Office { ann, bo, di, .. } = open_office()
    wait(17h)  // It's 02:00 on March 2 in UTC, and still March 1 in New York.
    expect ann.drove(february(15), [bo]) fails e and e.message == too_old
    change_settings(di.client, time_zone: "America/New_York")
    expect open_day(ann, february(15)).is_visible("Save trip")
    ann.drove(february(15), [bo])
  })
}

const cy_has_left =
  "Cy has left the carpool and has no tick for that day. Ask a coordinator to record this trip."

test "a member's record is refused if it has someone who left while the form was open" {
  play(() => {
    Office { ann, bo, cy, di } = open_office()
    tab = open_day(ann, march(1))
    for name in ["Bo", "Cy"] { tab.click(name) }
    di.disables(cy)
    wait(each(0s, 5s))  // The page may have heard by now.
    tab.click("Save trip")
    expect tab.has_text(css("form"), cy_has_left)
    expect shown_balances(di).is_empty() and di.client.send(Server.trips.list()).is_empty()

    tab.reload()
    expect boxes_in_sight(tab) == ["Admin", "Ann", "Bo", "Di"]
    expect not tab.is_visible("People who have left")
    di.client.send(Server.trips.record(march(1), roster(ann, [bo, cy])))
    expect shown_balances(di) == ["Ann +0.67", "Bo −0.33", "Cy −0.33"]
  })
}

test "a member's record is refused if someone on it leaves while it's on its way" {
  play(() => {
    Office { ann, cy, di, .. } = open_office()
    all_tick(march(1), [ann, cy])
    tab = open_day(ann, march(1))
    tab.set_network(:late_request(2s))
    tab.click("Save trip")
    di.disables(cy)
    wait(10s)
    expect tab.has_text(css("form"), cy_has_left) and shown_balances(di).is_empty()
  })
}

test "a member's open form says that someone who is ticked has left, and can untick them" {
  play(() => {
    Office { cy, di, .. } = open_office()
    tab = open_day(coworker("Ed", 5), march(1))
    for name in ["Bo", "Cy"] { tab.click(name) }
    expect not tab.is_visible("Untick them")
    di.disables(cy)
    wait(5s)
    tab.click("Untick them")
    tab.click("Save trip")
    expect shown_aboard(tab) == ["Ed", "Bo"]
  })
}

test "the refusal names each person that it's about, and no longer one who is let back in" {
  play(() => {
    Office { ann, bo, cy, di } = open_office()
    for leaver in [bo, cy] { di.disables(leaver) }
    expect ann.drove(march(1), [cy, di, bo, cy]) fails e
      and e.message.starts_with("Bo and Cy have left the carpool and have no tick")
    di.lets_back_in(bo)
    expect ann.drove(march(1), [bo, cy]) fails e and e.message == cy_has_left
    ann.drove(march(1), [bo])
    expect ann.drove(march(1), [cy]) fails e and e.message.starts_with("Ann has already recorded")
  })
}

test "a member includes someone who has left only on a day whose tick still stands" {
  play(() => {
    Office { ann, cy, di, .. } = open_office()
    for day in [1, 2] { all_tick(march(day), [ann, cy]) }
    wait(24h)
    di.disables(cy)

    tab = open_day(ann, march(1))
    expect ticks_in_sight(tab) == ["Ann", "Cy (has left)"]
    tab.click("Save trip")
    expect ann.drove(march(2), [cy]) fails e and e.message == cy_has_left
    expect shown_balances(di) == ["Ann +0.50", "Cy −0.50"]
  })
}

test "only a coordinator's forms offer someone who has left and has no tick" {
  play(() => {
    Office { ann, bo, cy, di } = open_office()
    ann.drove(february(25), [cy])
    ann.drove(february(26), [bo])
    di.disables(cy)
    anns = open_day(ann, march(1))
    expect not anns.screen().contains("Cy") and not anns.is_visible("People who have left")

    dis = open_day(di, march(1))
    for step in ["People who have left", "Cy (has left)", "Save trip"] { dis.click(step) }
    expect shown_aboard(dis) == ["Di", "Cy (has left)"]

    dis.visit("/days/2027-02-26")
    for step in ["Correct this trip", "People who have left", "Cy (has left)"] { dis.click(step) }
    save_correction(dis, reason: "Cy came too")
    expect shown_aboard(dis) == ["Ann", "Bo", "Cy (has left)"]
  })
}
