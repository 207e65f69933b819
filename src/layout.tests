// Where things are on the screen. These run in Chromium.
import test_tabs { css }
import server/scenarios
import ./main { play }
import ./office { coworker }
import ./profile { rename }
import ./state { UserName }

with scenarios, test_tabs

test "a long name wraps in the heading of a statement" {
  play(() => {
    ann = coworker("Ann", 5)
    rename(ann.client, UserName("W".repeat(each(50, 100))))
    tab = ann.client.open_tab("/balances/{ann.id}")
    tab.resize(390, 800)
    expect not tab.overflows_horizontally(css("html, h1"))
  })
}
