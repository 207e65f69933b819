// Days on which no car holds everyone, through the page.
import test_tabs { BrowserTab, css }
import server/scenarios { wait }
import ./browsing { boxes_in_sight, open_day, shown_aboard, shown_balances, ticks_in_sight }
import ./main { play }
import ./office { Annex, Office, all_tick, open_annex, open_office, set_seats }
import ./samples { february, march }

with scenarios, test_tabs

fn cars(tab: BrowserTab) -> List<Text> { tab.texts(css(".cars li")) }

test "six riders go in two cars, and each driver records their own" {
  play(() => {
    (Office { ann, bo, cy, di }, Annex { ed, flo, .. }) = (open_office(), open_annex())
    for day in [1, 2] { all_tick(march(day), [ann, bo, cy, di, ed, flo]) }
    for day in [1, 2] {
      expect cars(open_day(flo, march(day))) == ["Ann with Cy and Ed", "Bo with Di and Flo"]
    }

    likely = "Likely Cy and Ed by then, if earlier days go as planned"
    expect open_day(flo, march(2)).texts(css("h2 + .likely")) == [likely]
    week = flo.client.open_tab("/")
    expect week.texts(css(".day:nth-child(2) :is(.verdict, .likely, .name, .role)"))
      == ["Ann and Bo drive", likely, "Ann", "driving", "Cy", "Ed", "Bo", "driving", "Di", "Flo"]
    expect week.count(css(".likely")) == 1

    anns = open_day(ann, march(1))
    expect ticks_in_sight(anns) == ["Ann", "Cy", "Ed"] and anns.is_disabled("Ann")
    anns.click("Save trip")
    expect shown_aboard(anns) == ["Ann", "Cy", "Ed"]
    expect cars(anns) == ["Bo with Di and Flo"] and not anns.is_visible("Save trip")

    bos = open_day(bo, march(1))
    expect ticks_in_sight(bos) == ["Bo", "Di", "Flo"]
    expect boxes_in_sight(bos) == ["Admin", "Bo", "Di", "Flo", "Gus", "Hal"]
    bos.click("Save trip")
    expect shown_balances(di)
      == ["Ann +0.67", "Bo +0.67", "Cy −0.33", "Di −0.33", "Ed −0.33", "Flo −0.33"]
    expect di.client.open_tab("/trips").texts(css("tbody td:nth-child(3)")).sorted()
      == ["Cy, Ed", "Di, Flo"]
    expect cars(open_day(flo, march(2))) == ["Cy with Di", "Ed with Ann, Bo, and Flo"]
  })
}

test "a car that's too small is passed over, and the suggestion follows the cars on offer" {
  play(() => {
    (Office { ann, bo, cy, di }, Annex { ed, flo, gus, hal }) = (open_office(), open_annex())
    ann.drove(february(26), [cy])
    all_tick(march(2), [ann, bo, cy, di, ed, flo, gus, hal])
    expect cars(open_day(di, march(2))) == ["Bo with Cy, Flo, and Hal", "Ed with Ann, Di, and Gus"]
    ed.client.open_tab("/").click("I can drive on Tuesday")
    expect cars(open_day(di, march(2))) == ["Bo with Cy, Ed, and Gus", "Ann with Di, Flo, and Hal"]

    ann.ticks(march(2), :riding_without_car)
    stuck = open_day(di, march(2))
    expect cars(stuck) == [] and stuck.is_visible("2 seats are missing")

    ann.ticks(march(2))
    set_seats(ann.client, 8)
    tab = open_day(di, march(2))
    expect cars(tab) == ["Ann with Bo, Cy, Di, Ed, Flo, Gus, and Hal"]
    expect tab.is_visible("Nobody else who's riding has enough seats.")
  })
}

test "driving alone isn't a trip, for the forecast, the balances or the reminders" {
  play(() => {
    Office { bo, cy, di, .. } = open_office()
    set_seats(bo.client, 2)
    all_tick(march(1), [bo, cy, di])
    all_tick(march(2), [bo, cy])
    week = di.client.open_tab("/")
    expect week.texts(css(".day[aria-current] :is(.name, .role)"))
      == ["Bo", "driving", "Di", "Cy", "driving alone"]
    expect week.texts(css(".likely")) == ["Likely Cy's turn by then, if earlier days go as planned"]
    expect ticks_in_sight(open_day(cy, march(1))) == ["Cy"]

    tab = open_day(bo, march(1))
    expect cars(tab) == ["Bo with Di", "Cy driving alone"]
    tab.click("Save trip")
    expect shown_balances(di) == ["Bo +0.50", "Di −0.50"]
    wait(24h)
    expect [bo, cy, di].all(it => it.client.open_tab("/").count(css(".alert")) == 0)
  })
}

test "a form for a past day begins with those who are waiting, if one car holds them" {
  play(() => {
    (Office { ann, bo, .. }, Annex { ed, flo, .. }) = (open_office(), open_annex())
    all_tick(march(1), [ann, bo, ed])
    ann.drove(march(1), [bo])
    flo.ticks(march(1))
    wait(24h)
    tab = ed.client.open_tab("/")
    tab.click("Monday, Mar 1")
    expect ticks_in_sight(tab) == ["Ed", "Flo"]
    tab.click("Save trip")
    tab.click("Week")
    expect tab.count(css(".alert")) == 0
  })
}

test "a form for a past day begins with nobody until one car holds all who are left" {
  play(() => {
    (Office { ann, bo, cy, di }, Annex { ed, flo, .. }) = (open_office(), open_annex())
    all_tick(march(1), [ann, bo, cy, di, ed, flo])
    wait(24h)
    tab = open_day(ann, march(1))
    expect ticks_in_sight(tab) == ["Ann"]
    for step in ["Cy", "Ed", "Save trip"] { tab.click(step) }
    expect ticks_in_sight(open_day(bo, march(1))) == ["Bo", "Di", "Flo"]
  })
}

test "a coordinator records one car after another, each from a fresh form" {
  play(() => {
    (Office { ann, bo, cy, di }, Annex { ed, flo, .. }) = (open_office(), open_annex())
    all_tick(march(1), [ann, bo, cy, di, ed, flo])
    tab = open_day(di, march(1))
    tab.type("Who drove", "Ann")
    for step in ["Cy", "Di", "Save trip"] { tab.click(step) }
    expect tab.texts(css("option")) == ["Choose…", "Admin", "Bo", "Ed", "Flo", "Gus", "Hal"]
    expect ticks_in_sight(tab) == ["Bo", "Ed", "Flo"] and not tab.is_visible("Untick them")
    tab.type("Who drove", "Ed")
    tab.click("Save trip")
    expect shown_aboard(tab) == ["Ann", "Cy", "Di", "Ed", "Bo", "Flo"]
  })
}
