// Where things are on the screen. These run in Chromium.
import test_tabs { BrowserTab, css }
import server/scenarios
import ./browsing { add_guests, open_day }
import ./main { play }
import ./office {
  Annex, Office, all_tick, coworker, office_with_guest, open_annex, open_office, rename,
}
import ./plan
import ./samples { february, march }
import ./state { UserName }

with scenarios, test_tabs

test "a long name wraps in the heading of a statement" {
  play(() => {
    ann = coworker("Ann", 5)
    rename(ann.client, UserName("W".repeat(each(50, 100))))
    tab = ann.client.open_tab("/balances/{ann.id}")
    tab.resize(390, 800)
    expect not tab.overflows_horizontally(css("html, h1"))
  })
}

// The kinds of box that cut a name off, or reach past the window's edge. A table's frame
// can scroll whatever the names are, so its cells are measured in its place.
fn overflowing(tab: BrowserTab, width: Int, name: Str = "WWW") -> List<Text> {
  tags = "html header main dialog form div h1 h2 p li label small th td".words().list()
  tags.map(tag => Text(tag)).filter(tag => {
    boxes = css("{tag}:not(.sr-only, div:has(table))", showing: name)
    if tab.count(boxes) == 0 { return false }
    tab.overflows_horizontally(boxes)
      or tab.bounding_boxes(boxes).any(box => box.x + box.width > F64(width))
  })
}

test "the longest name fits wherever it's shown" {
  set_time_limit(5m)
  play(() => {
    Office { ann, bo, cy, di } = open_office()
    name = UserName("W".repeat(100))
    rename(ann.client, name)
    ann.drove(february(26), [bo], guests: [ann.brings(2)])
    bo.drove(february(25), [ann, cy], guests: [ann.brings(12)])
    ann.reports(february(26), "Cy came too")
    all_tick(march(1), [ann, each(bo, di)])  // She's picked up, or it's her turn.
    all_tick(march(2), [ann, bo])
    Annex { flo, gus, .. } = open_annex()
    for day in [3, 4] { all_tick(march(day), [ann, bo, cy, di, flo, gus]) }
    ann.drove(february(24), [bo])
    ann.reports(february(24), "It snowed")
    di.removes(february(24))

    (tab, width) = (di.client.open_tab("/"), each(390, 800, 1280))
    tab.resize(width, 800)
    addresses: List<Text> = [
      "/",
      "/?week=2027-02-26",
      "/days/2027-03-01",
      "/days/2027-03-04",
      "/days/2027-02-24",
      "/days/2027-02-26",
      "/balances",
      "/balances/{ann.id}",
      "/trips",
      "/people",
    ]

    var found = List<Text>()
    for address in addresses {
      tab.visit(address)
      expect tab.screen().contains(name)
      found += overflowing(tab, width).map(tag => "{tag} at {address}")
    }

    tab.type("Their name", name)
    tab.type("Their email", "twin@example.com")
    for step in ["Invite", "Change Ann@example.com", "Disable account"] { tab.click(step) }
    found += overflowing(tab, width).map(tag => "{tag} in a refusal or a question")
    tab.click("Cancel")

    tab.visit("/days/2027-02-26")
    tab.click("Correct this trip")
    found += overflowing(tab, width).map(tag => "{tag} in a correction")

    own = open_day(ann, march(1))
    own.resize(width, 800)
    found += overflowing(own, width).map(tag => "{tag} on her own screen")
    expect found == []
  })
}

test "sixty riders go in the first fifteen cars, and fit on a phone" {
  set_time_limit(5m)
  play(() => {
    names = List.filled_by(60, i => "Rider{(i + 1).zero_pad(2)}")
    riders = names.reversed().map(name => coworker(name, 4))
    for day in 1..=5 { all_tick(march(day), riders) }

    days = riders[0].client.send(Server.plan.week(none)).days
    expect days.size == 5
    for day in days {
      :coming(turn, _) = day.status else panic("the week has just begun")
      expect turn.cars().map(car => car.driver.name.shown()) == names[..15]
      expect turn.cars().all(car => car.passengers.size == 3)
    }

    expect days[1].status is :coming(_, likely) and likely.map(it => it.shown()) == names[15..30]

    tab = riders[0].client.open_tab("/")
    tab.resize(390, 800)
    for address in ["/", "/days/2027-03-01", "/days/2027-03-02"] {
      tab.visit(address)
      expect tab.screen().contains("Rider60") and overflowing(tab, 390, name: "Rider") == []
    }
  })
}

test "the likely drivers are directly under the suggested ones" {
  play(() => {
    (Office { ann, bo, cy, di }, Annex { ed, flo, .. }) = (open_office(), open_annex())
    for day in [1, 2] { all_tick(march(day), [ann, bo, cy, di, ed, flo]) }
    tab = flo.client.open_tab(each("/", "/days/2027-03-02"))
    tab.resize(each(390, 1280), 800)
    [suggested, likely] =
      tab.bounding_boxes(css(":has(+ .likely), .likely")) else panic("Tuesday has both")
    expect 0.0 <= likely.y - (suggested.y + suggested.height) <= 12.0 and likely.x == suggested.x
  })
}

test "a ticked day has “I need a ride” before “I can drive”, to the eye and to the keyboard" {
  play(() => {
    ann = coworker("Ann", 5)
    ann.ticks(march(1))
    tab = ann.client.open_tab("/")
    tab.resize(each(1280, 800, 390), 800)
    labels = css(".day[aria-current] label")
    expect tab.texts(labels) == ["I need a ride", "I can drive"]
    [ride, drive] = tab.bounding_boxes(labels) else panic("a ticked day has two boxes")
    expect ride.y + ride.height <= drive.y or (ride.y == drive.y and ride.x + ride.width <= drive.x)
  })
}

test "the balances show “Last drove” without scrolling sideways" {
  set_time_limit(2m)
  play(() => {
    Office { ann, di, .. } = office_with_guest()
    rename(ann.client, UserName(each("Ann", "W".repeat(100))))
    tab = di.client.open_tab("/balances")
    for width in [800, 390, 660, 720, 784, 900, 1024, 1280] {
      tab.resize(width, 800)
      expect not tab.overflows_horizontally(css("html, div:has(table)"))
    }

    tab.resize(800, 800)
    heading = tab.bounding_box(css("th", showing: "Last drove"))
    expect heading.x + heading.width <= 800.0
  })
}

test "a form with guests of two hosts fits on a phone" {
  set_time_limit(2m)
  play(() => {
    Office { cy, di, .. } = office_with_guest()
    name = UserName(each("Cy", "W".repeat(100)))
    rename(cy.client, name)
    tab = open_day(di, february(25))
    tab.resize(390, 800)
    for step in ["Bo", name] { tab.click(step) }
    add_guests(tab, name)
    add_guests(tab, "Bo", count: "2")
    expect tab.count(css(".host")) == 2 and form_fits(tab, "form")

    tab.visit("/days/2027-02-26")
    tab.click("Correct this trip")
    tab.click(css("dialog button", text: "Add a guest"))
    tab.type(css("dialog .host:nth-child(2 of .host) select"), "Bo")
    expect form_fits(tab, "dialog")
  })
}

fn form_fits(tab: BrowserTab, frame: Str) -> Bool {
  outer = tab.bounding_box(css(frame))
  parts = tab.bounding_boxes(css("{frame} :is(select, input, button, label, p)"))
  not tab.overflows_horizontally(css("html, {frame}"))
    and parts.all(box => outer.x <= box.x and box.x + box.width <= outer.x + outer.width <= 390.0)
}
