import test_tabs { css }
import server/scenarios { kill, start }
import ./days
import ./main { play }
import ./office { Office, office_with_trips, roster }
import ./people
import ./rosters { Roster }
import ./samples { march }
import ./trips

with scenarios

test "the balances show each person's figures, with the furthest behind first" with test_tabs {
  play(() => {
    tab = office_with_trips().bo.client.open_tab("/balances")
    expect tab.texts(css("tbody a")) == ["Cy", "Di", "Admin", "Bo", "Ann"]
    expect tab.texts(css("tbody small"))
      == ["2 seats", "No car", "Hasn't said if they have a car", "4 seats", "5 seats"]
    expect tab.texts(css("tbody .amount")) == ["−0.83", "−0.83", "0.00", "+0.50", "+1.17"]
    expect tab.texts(css("tbody td:nth-child(4)")) == ["0", "0", "0", "1", "2"]
    expect tab.texts(css("tbody td:nth-child(5)")) == ["3", "3", "0", "1", "1"]
    expect tab.texts(css("tbody td:nth-child(6)"))
      == ["Never", "Never", "Never", "Feb 24, 2027", "Feb 26, 2027"]
    expect tab.texts(css(".total .amount")) == ["0.00"]

    expect tab.count(css(`.bar.behind[style*="35%"]`)) == 2
    expect tab.count(css(`.bar.ahead[style*="21%"]`)) == 1
    expect tab.count(css(`.bar.ahead[style*="50%"]`)) == 1
  })
}

test "a statement has only that person's trips, with a running balance in date order"
    with test_tabs {
  play(() => {
    tab = office_with_trips().cy.client.open_tab("/balances")
    tab.click("Bo")
    expect tab.texts(css(".stats dd")) == ["+0.50", "1", "1", "Feb 24, 2027"]
    expect tab.texts(css("tbody tr:nth-child(1) > *"))
      == ["Fri, Feb 26, 2027", "Ann", "4", "−0.25", "+0.50"]
    expect tab.texts(css("tbody tr:nth-child(2) > *"))
      == ["Wed, Feb 24, 2027", "Bo", "4", "+0.75", "+0.75"]
    expect tab.count(css("tbody tr")) == 2
    tab.back()
    tab.click("Admin")
    expect tab.is_visible("No trips yet.")
  })
}

test "someone who leaves keeps their balance, so the list still adds up to zero" {
  play(() => {
    Office { cy, di, .. } = office_with_trips()
    di.disables(cy)
    listed = di.client.send(Server.balances.list())
    expect listed.filter(it => it.has_left).map(it => it.balance) == [-300_300]
    expect listed.sum(it => it.balance) == 0
  })
}

test "ticking a day and not coming leaves a balance alone" {
  play(() => {
    Office { ann, bo, cy, .. } = office_with_trips()
    before = cy.client.send(Server.balances.statement(cy.id))
    cy.ticks(march(1))
    ann.drove(march(1), [bo])
    expect cy.client.send(Server.balances.statement(cy.id)) == before
  })
}

test "a trip counts once, even if the server crashes or its disk fails while saving it" {
  play(() => {
    Office { ann, bo, .. } = office_with_trips()
    same_call = bo.client.with_header("idempotency-key", "monday")
    recording = Server.trips.record(march(1), roster(bo, [ann]))
    _ = simulate(() => same_call.post_call(recording))
    same_call.send(recording)
    kill()
    start([])
    expect bo.client.send(Server.balances.statement(bo.id)).standing.balance == 360_360
  })
}

test "a withdrawn invitation is among the balances only if that person has ridden" {
  play(() => {
    Office { ann, di, .. } = office_with_trips()
    ids = [di.invites("Ed"), di.invites("Flo")]
    ann.client.send(Server.trips.record(march(1), Roster { driver: ann.id, came: [ids[0]] }))
    for id in ids { di.client.send(Server.people.withdraw(id)) }

    staying: List<Text> = ["Admin", "Ann", "Bo", "Cy", "Di"]
    expect di.client.send(Server.balances.list()).map(it => it.bare_name.text) == staying + ["Ed"]
    expect ann.client.send(Server.days.get(march(1))).choices.map(it => it.name.shown()) == staying
    expect di.client.send(Server.days.get(march(1))).choices.map(it => it.name.shown())
      == staying + ["Ed (has left)", "Flo (has left)"]
  })
}
