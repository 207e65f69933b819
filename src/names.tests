import test_tabs { css }
import server/scenarios
import ./ledger { march }
import ./main { play }
import ./office { Office, all_tick, open_office }
import ./people
import ./profile { rename }

test "a space that nobody can see doesn't change who drives, or a list's order"
    with scenarios, test_tabs {
  play(() => {
    Office { ann, bo, di, .. } = open_office()
    all_tick(march(2), [ann, bo])
    for name in [" Bo", "\u{a0}Bo"] {
      rename(bo.client, name)
      expect di.client.open_tab("/days/2027-03-02").is_visible("Ann's turn")
    }

    rename(ann.client, "Sam Adams")
    rename(bo.client, "Sam  Young")
    expect di.client.open_tab("/days/2027-03-02").is_visible("Sam Adams's turn")

    di.client.send(Server.people.invite(" Zoe", "zoe@example.com", :member))
    expect di.client.open_tab("/people").texts(css("tbody small")).map(it => Text(it.cut('@').0))
      == ["admin", "Cy", "Di", "Ann", "Bo", "zoe"]
    expect di.client.open_tab("/days/2027-03-01").texts(css(".came label"))
      == ["Admin", "Cy", "Di", "Sam Adams", "Sam Young", "Zoe"]
  })
}
