import test_tabs { css }
import server/scenarios { becomes_true }
import ./browsing { open_day, shown_balances }
import ./main { play }
import ./office { Office, correct_to, office_with_trips, open_office, roster }
import ./samples { february }

with scenarios

test "a member reports a mistake, and a coordinator sees it and settles it" with test_tabs {
  play(() => {
    Office { cy, di, .. } = office_with_trips()
    cys = open_day(cy, february(26))
    cys.click("Report a mistake")
    cys.type("What's wrong", "I was ill")
    cys.click("Send")
    expect cys.texts(css(".report span"))
      == ["You reported a trip on Friday, Feb 26 (Ann drove Bo, Cy, and Di): I was ill"]

    dis = open_day(di, february(24))
    expect dis.count(css(".report")) == 0
    dis.click("Week")
    expect dis.texts(css(".report span"))
      == ["Cy reported a trip on Friday, Feb 26 (Ann drove Bo, Cy, and Di): I was ill"]
    dis.click("Friday, Feb 26")
    dis.click("Mark as settled")
    expect becomes_true(5s, () => cys.is_visible("Report a mistake"))
  })
}

test "a member withdraws their report, and can then write another" with test_tabs {
  play(() => {
    Office { ann, cy, di, .. } = open_office()
    ann.drove(february(26), [cy])
    tab = open_day(cy, february(26))
    tab.click("Report a mistake")
    tab.type("What's wrong", "I was ill")
    tab.click("Send")
    expect not tab.is_visible("Report a mistake")

    tab.click("Withdraw")
    expect tab.is_visible("Report a mistake") and di.client.send(Server.reports.list()).is_empty()
    expect shown_balances(di) == ["Ann +0.50", "Cy −0.50"]
  })
}

test "another member can't read or close a report, but its author can withdraw it" {
  play(() => {
    Office { ann, cy, di, .. } = office_with_trips()
    cy.reports(february(26), "I was ill")
    closing = Server.reports.close(calls.Seen.of(cy.client.send(Server.reports.list())[0].report))
    expect ann.client.send(Server.reports.list()).is_empty()
    expect ann.client.send(closing) fails e and e.kind is :not_found
    cy.client.send(closing)
    expect di.client.send(closing) fails e and e.message == "That report is no longer open."
  })
}

test "a report needs a trip, and each member has one open report for it" {
  play(() => {
    cy = office_with_trips().cy.client
    expect cy.send(Server.reports.send(february(25), 1, "No")) fails e
      and e.message.contains("no such trip")
    cy.send(Server.reports.send(february(26), 1, "I was ill"))
    expect cy.send(Server.reports.send(february(26), 1, "Again")) fails e
      and e.message.contains("already reported")
  })
}

test "a report stays with its trip when that's corrected or removed" with test_tabs {
  play(() => {
    (Office { ann, bo, cy, di }, day) = (office_with_trips(), february(26))
    cy.reports(day, "Bo drove")
    first_seen = calls.Seen.of(di.client.send(Server.reports.list())[0].report)
    correct_to(di, day, roster(bo, [cy]))
    tab = open_day(cy, february(26))
    expect tab.texts(css(".trip .report span"))
      == ["You reported a trip on Friday, Feb 26 (Bo drove Cy): Bo drove"]

    di.removes(day)
    ann.drove(day, [cy])
    tab.reload()
    expect tab.texts(css(".removed .report span"))
      == ["You reported a removed trip on Friday, Feb 26 (Bo drove Cy): Bo drove"]
    expect tab.count(css(".trip .report")) == 0

    tab.click("Report a mistake")
    tab.type("What's wrong", "I was ill")
    tab.click("Send")
    di.client.send(Server.reports.close(first_seen))
    expect di.client.send(Server.reports.list()).map(it => it.report.text) == ["I was ill"]
  })
}
