// What the page says about a tie.
import test_tabs { css }
import server/scenarios
import ./browsing { open_day }
import ./main { play }
import ./office { Coworker, Office, all_tick, coworker, open_office }
import ./samples { february, march }

with scenarios, test_tabs

// Who is suggested for March 2 and why, which the banner and the day have to agree on.
fn suggestion(viewer: Coworker) -> List<Text> {
  day = open_day(viewer, march(2))
  reason = day.texts(css("hgroup p"))
  banner = viewer.client.open_tab("/").texts(css(".sign p:not(.when)"))
  expect banner[1..] == reason
  day.texts(css("hgroup h2")) + reason
}

test "a tie says whether its drivers have never driven, or last drove on the same day" {
  play(() => {
    Office { ann, bo, cy, di } = open_office()
    all_tick(march(2), [ann, bo])
    expect suggestion(di)
      == ["Ann's turn", "Tied with others who have never driven, and first by name."]

    ann.drove(february(26), [cy])
    bo.drove(february(26), [di])
    expect suggestion(di)
      == ["Ann's turn", "Tied with others who last drove on the same day, and first by name."]
  })
}

const among_the_able = "That's among the riders who have enough seats."

test "a tie says whom it's among, if a rider with no car is further behind" {
  play(() => {
    Office { ann, bo, di, .. } = open_office()
    bo.drove(february(25), [di])
    ann.drove(february(26), [di])
    all_tick(march(2), [ann, bo])
    tied = "Tied for furthest behind, and drove least recently."
    expect suggestion(di) == ["Bo's turn", tied]
    di.ticks(march(2))
    expect suggestion(di) == ["Bo's turn", tied, among_the_able]
  })
}

test "a tie says whom it's among, if the first by name has offered no car" {
  play(() => {
    Office { ann, bo, di, .. } = open_office()
    all_tick(march(2), [ann, bo, coworker("Ed", 5), di])
    tied = "Tied with others who have never driven, and first by name."
    expect suggestion(di) == ["Ann's turn", tied]
    ann.ticks(march(2), :riding_without_car)
    expect suggestion(di) == ["Bo's turn", tied, among_the_able]
  })
}
