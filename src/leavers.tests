// People who have left, in a trip's form.
import test_tabs { BrowserTab, css }
import server/scenarios { wait }
import ./account { signed_in }
import ./ledger { march }
import ./main { play }
import ./office { Coworker, Office, all_tick, coworker, open_office, shown_balances }
import ./people

with scenarios, test_tabs

fn disable(leaver: Coworker) {
  signed_in("admin").send(Server.people.set_disabled(leaver.id, true))
}

// The ticks that can be seen without opening anything, with the driver's.
fn ticks_in_sight(tab: BrowserTab) -> List<Text> { tab.texts(css(".came label:has(:checked)")) }

test "someone who has left stays in sight, ticked, when another car is recorded" {
  play(() => {
    (Office { ann, bo, cy, di }, ed) = (open_office(), coworker("Ed", 2))
    all_tick(march(1), [ed, ann, cy, di])
    wait(24h)
    disable(cy)

    tab = ed.client.open_tab("/days/2027-03-01")
    expect ticks_in_sight(tab) == ["Ann", "Cy (has left)", "Di", "Ed"]
    tab.click("Ann")
    ann.drove(march(1), [bo])
    wait(5s)
    expect ticks_in_sight(tab) == ["Cy (has left)", "Di", "Ed"]

    tab.click("Cy (has left)")
    expect tab.is_visible("Cy (has left)") and not tab.is_checked("Cy (has left)")
    tab.click("Save trip")
    expect shown_balances(di) == ["Ann +0.50", "Bo −0.50", "Di −0.50", "Ed +0.50"]
  })
}
