import test_tabs { css }
import server/scenarios { becomes_true }
import ./main { play }
import ./office { Office, february, office_with_trips }

with scenarios

test "a member reports a mistake, and a coordinator sees it and settles it" with test_tabs {
  play(() => {
    Office { cy, di, .. } = office_with_trips()
    cys = cy.client.open_tab("/days/2027-02-26")
    cys.click("Report a mistake")
    cys.type("What's wrong", "I was ill")
    cys.click("Send")
    expect cys.texts(css(".report span")) == ["You reported Friday, Feb 26: I was ill"]

    dis = di.client.open_tab("/days/2027-02-24")
    expect dis.count(css(".report")) == 0
    dis.click("Week")
    expect dis.texts(css(".report span")) == ["Cy reported Friday, Feb 26: I was ill"]
    dis.click("Friday, Feb 26")
    dis.click("Mark as settled")
    expect becomes_true(5s, () => cys.is_visible("Report a mistake"))
  })
}

test "another member can't read or close a report, but its author can withdraw it" {
  play(() => {
    Office { ann, cy, di, .. } = office_with_trips()
    cy.client.send(Server.reports.send(february(26), 1, "I was ill"))
    closing = Server.reports.close(calls.Seen.of(cy.client.send(Server.reports.list())[0]))
    expect ann.client.send(Server.reports.list()).is_empty()
    expect ann.client.send(closing) fails e and e.kind is :not_found
    cy.client.send(closing)
    expect di.client.send(closing) fails e and e.message == "That report is no longer open."
  })
}

test "a report needs a trip, and each member has one open report for it" {
  play(() => {
    cy = office_with_trips().cy.client
    expect cy.send(Server.reports.send(february(25), 1, "No")) fails e
      and e.message.contains("no such trip")
    cy.send(Server.reports.send(february(26), 1, "I was ill"))
    expect cy.send(Server.reports.send(february(26), 1, "Again")) fails e
      and e.message.contains("already reported")
  })
}
