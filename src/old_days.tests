// Days that are too long ago for a member to record.
import test_tabs { css }
import time { Date }
import server/scenarios { wait }
import ./browsing { open_day, shown_balances }
import ./main { play }
import ./office { Office, change_settings, correct_to, open_office, roster }
import ./reports
import ./samples { february }
import ./trips

with scenarios, test_tabs

const too_old = "That day is more than 14 days ago. Ask a coordinator to record its trip."

test "a member records a trip up to 14 days back, and no further" {
  play(() => {
    Office { ann, bo, .. } = open_office()
    ann.drove(february(15), [bo])
    for day in [february(14), Date.of(2003, 6, 2) else never] {
      expect ann.drove(day, [bo]) fails e and e.message == too_old
    }

    expect shown_balances(ann) == ["Ann +0.50", "Bo −0.50"]
  })
}

test "an older day's page sends a member to a coordinator, who has the form" {
  play(() => {
    Office { ann, di, .. } = open_office()
    closed = open_day(ann, february(14))
    expect closed.is_visible(too_old) and closed.count(css("form")) == 0
    for tab in [open_day(ann, february(15)), open_day(di, february(14))] {
      expect tab.is_visible("Save trip") and not tab.is_visible(too_old)
    }
  })
}

test "an older day that has a trip still sends a member who isn't on it to a coordinator" {
  play(() => {
    Office { ann, bo, cy, di } = open_office()
    di.client.send(Server.trips.record(february(14), roster(ann, [bo])))
    closed = open_day(cy, february(14))
    expect closed.is_visible(too_old) and closed.count(css("form")) == 0
  })
}

test "a coordinator records and corrects a trip of any age, and a member can report it" {
  play(() => {
    (Office { ann, bo, cy, di }, day) = (open_office(), Date.of(2003, 6, 2) else never)
    di.client.send(Server.trips.record(day, roster(ann, [bo])))
    expect bo.drove(day, [ann]) fails e and e.message.starts_with("Di has already recorded")
    expect shown_balances(bo) == ["Ann +0.50", "Bo −0.50"]

    tab = bo.client.open_tab("/days/2003-06-02")
    expect not tab.is_visible(too_old)
    tab.click("Report a mistake")
    tab.type("What's wrong", "Cy came too")
    tab.click("Send")
    expect di.client.send(Server.reports.list()).map(it => it.report.text) == ["Cy came too"]
    correct_to(di, day, roster(ann, [bo, cy]))
    expect shown_balances(bo) == ["Ann +0.67", "Bo −0.33", "Cy −0.33"]
  })
}

test "the 14 days are counted in the carpool's time zone" {
  play(() => {
    Office { ann, bo, di, .. } = open_office()
    wait(17h)  // It's 02:00 on March 2 in UTC, and still March 1 in New York.
    expect ann.drove(february(15), [bo]) fails e and e.message == too_old
    change_settings(di.client, time_zone: "America/New_York")
    expect open_day(ann, february(15)).is_visible("Save trip")
    ann.drove(february(15), [bo])
  })
}
