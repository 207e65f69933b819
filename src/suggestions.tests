// Who is suggested for a day, and why, as the page shows it.
import test_tabs { BrowserTab, css }
import server/scenarios { wait }
import ./browsing { boxes_in_sight, open_day, shown_aboard, shown_balances, ticks_in_sight }
import ./main { play }
import ./office { Annex, Coworker, Office, all_tick, coworker, open_annex, open_office, set_seats }
import ./samples { february, march }

with scenarios, test_tabs

test "a coming day lists its riders by balance, and says who was passed over" {
  play(() => {
    Office { ann, bo, cy, di } = open_office()
    ann.drove(february(24), [bo, cy, di])
    ann.drove(february(25), [cy, di])
    ann.drove(february(26), [di])
    all_tick(march(2), [ann, bo, cy, di])

    tab = ann.client.open_tab("/")
    tab.click("See who's in line")
    expect tab.texts(css(".line .name")) == ["Di", "Cy", "Bo", "Ann"]
    expect tab.texts(css(".line .amount")) == ["−1.08", "−0.58", "−0.25", "+1.92"]
    expect tab.texts(css(".line small")) == [
      "No car that day · has never driven",
      "Only 2 seats · has never driven",
      "4 seats · has never driven",
      "5 seats · last drove Feb 26, 2027",
    ]
    expect tab.is_visible("Bo's turn") and tab.has_text(css(".line li:nth-child(3)"), "Suggested")
    expect not tab.is_visible("Save trip")
  })
}

// ## When no car holds everyone

fn cars(tab: BrowserTab) -> List<Text> { tab.texts(css(".cars li")) }

test "six riders go in two cars, and each driver records their own" {
  play(() => {
    (Office { ann, bo, cy, di }, Annex { ed, flo, .. }) = (open_office(), open_annex())
    for day in [1, 2] { all_tick(march(day), [ann, bo, cy, di, ed, flo]) }
    for day in [1, 2] {
      expect cars(open_day(flo, march(day))) == ["Ann with Cy and Ed", "Bo with Di and Flo"]
    }

    likely = "Likely Cy and Ed by then, if earlier days go as planned"
    expect open_day(flo, march(2)).texts(css("h2 + .likely")) == [likely]
    week = flo.client.open_tab("/")
    expect week.texts(css(".day:nth-child(2) :is(.verdict, .likely, .name, .role)"))
      == ["Ann and Bo drive", likely, "Ann", "driving", "Cy", "Ed", "Bo", "driving", "Di", "Flo"]
    expect week.count(css(".likely")) == 1

    anns = open_day(ann, march(1))
    expect ticks_in_sight(anns) == ["Ann", "Cy", "Ed"] and anns.is_disabled("Ann")
    anns.click("Save trip")
    expect shown_aboard(anns) == ["Ann", "Cy", "Ed"]
    expect cars(anns) == ["Bo with Di and Flo"] and not anns.is_visible("Save trip")

    bos = open_day(bo, march(1))
    expect ticks_in_sight(bos) == ["Bo", "Di", "Flo"]
    expect boxes_in_sight(bos) == ["Admin", "Bo", "Di", "Flo", "Gus", "Hal"]
    bos.click("Save trip")
    expect shown_balances(di)
      == ["Ann +0.67", "Bo +0.67", "Cy −0.33", "Di −0.33", "Ed −0.33", "Flo −0.33"]
    expect di.client.open_tab("/trips").texts(css("tbody td:nth-child(3)")).sorted()
      == ["Cy, Ed", "Di, Flo"]
    expect cars(open_day(flo, march(2))) == ["Cy with Di", "Ed with Ann, Bo, and Flo"]
  })
}

test "a car that's too small is passed over, and the suggestion follows the cars on offer" {
  play(() => {
    (Office { ann, bo, cy, di }, Annex { ed, flo, gus, hal }) = (open_office(), open_annex())
    ann.drove(february(26), [cy])
    all_tick(march(2), [ann, bo, cy, di, ed, flo, gus, hal])
    expect cars(open_day(di, march(2))) == ["Bo with Cy, Flo, and Hal", "Ed with Ann, Di, and Gus"]
    ed.client.open_tab("/").click("I can drive on Tuesday")
    expect cars(open_day(di, march(2))) == ["Bo with Cy, Ed, and Gus", "Ann with Di, Flo, and Hal"]

    ann.ticks(march(2), :riding_without_car)
    stuck = open_day(di, march(2))
    expect cars(stuck) == [] and stuck.is_visible("2 seats are missing")

    ann.ticks(march(2))
    set_seats(ann.client, 8)
    tab = open_day(di, march(2))
    expect cars(tab) == ["Ann with Bo, Cy, Di, Ed, Flo, Gus, and Hal"]
    expect tab.is_visible("Nobody else who's riding has enough seats.")
  })
}

test "driving alone isn't a trip, for the forecast, the balances or the reminders" {
  play(() => {
    Office { bo, cy, di, .. } = open_office()
    set_seats(bo.client, 2)
    all_tick(march(1), [bo, cy, di])
    all_tick(march(2), [bo, cy])
    week = di.client.open_tab("/")
    expect week.texts(css(".day[aria-current] :is(.name, .role)"))
      == ["Bo", "driving", "Di", "Cy", "driving alone"]
    expect week.texts(css(".likely")) == ["Likely Cy's turn by then, if earlier days go as planned"]
    expect ticks_in_sight(open_day(cy, march(1))) == ["Cy"]

    tab = open_day(bo, march(1))
    expect cars(tab) == ["Bo with Di", "Cy driving alone"]
    tab.click("Save trip")
    expect shown_balances(di) == ["Bo +0.50", "Di −0.50"]
    wait(24h)
    expect [bo, cy, di].all(it => it.client.open_tab("/").count(css(".alert")) == 0)
  })
}

// ## Ties

// Who is suggested for March 2 and why, which the banner and the day have to agree on.
fn suggestion(viewer: Coworker) -> List<Text> {
  day = open_day(viewer, march(2))
  reason = day.texts(css("hgroup p"))
  banner = viewer.client.open_tab("/").texts(css(".sign p:not(.when)"))
  expect banner[1..] == reason
  day.texts(css("hgroup h2")) + reason
}

test "a tie says whether its drivers have never driven, or last drove on the same day" {
  play(() => {
    Office { ann, bo, cy, di } = open_office()
    all_tick(march(2), [ann, bo])
    expect suggestion(di)
      == ["Ann's turn", "Tied with others who have never driven, and first by name."]

    ann.drove(february(26), [cy])
    bo.drove(february(26), [di])
    expect suggestion(di)
      == ["Ann's turn", "Tied with others who last drove on the same day, and first by name."]
  })
}

const among_the_able = "That's among the riders who have enough seats."

test "a tie says whom it's among, if a rider with no car is further behind" {
  play(() => {
    Office { ann, bo, di, .. } = open_office()
    bo.drove(february(25), [di])
    ann.drove(february(26), [di])
    all_tick(march(2), [ann, bo])
    tied = "Tied for furthest behind, and drove least recently."
    expect suggestion(di) == ["Bo's turn", tied]
    di.ticks(march(2))
    expect suggestion(di) == ["Bo's turn", tied, among_the_able]
  })
}

test "a tie says whom it's among, if the first by name has offered no car" {
  play(() => {
    Office { ann, bo, di, .. } = open_office()
    all_tick(march(2), [ann, bo, coworker("Ed", 5), di])
    tied = "Tied with others who have never driven, and first by name."
    expect suggestion(di) == ["Ann's turn", tied]
    ann.ticks(march(2), :riding_without_car)
    expect suggestion(di) == ["Bo's turn", tied, among_the_able]
  })
}
