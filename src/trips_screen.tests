// The list of trips, and its search.
import test_tabs { BrowserTab, css, open_blank_tab }
import server/scenarios { becomes_true, wait }
import ./browsing { sign_in_by_form }
import ./main { play }
import ./office { Office, office_with_trips, open_annex, open_office }
import ./samples { february }

with scenarios, test_tabs

test "the trips are listed newest first, and can be searched" {
  play(() => {
    tab = office_with_trips().cy.client.open_tab("/trips")
    expect tab.texts(css("tbody a"))
      == ["Fri, Feb 26, 2027", "Wed, Feb 24, 2027", "Tue, Feb 23, 2027"]
    expect tab.texts(css("tbody td:nth-child(2)")) == ["Ann", "Bo", "Ann"]
    expect tab.texts(css("tbody td:nth-child(3)")) == ["Bo, Cy, Di", "Ann, Cy, Di", "Cy, Di"]
    expect tab.texts(css("tbody td:nth-child(4)")) == ["4", "4", "3"]
    tab.type(css("input[type=search]"), "Bo")
    expect becomes_true(2s, () => tab.count(css("tbody a")) == 2)

    tab.type("Day of the trip", "2027-02-25")
    tab.click("Record a trip")
    expect tab.address() == "/days/2027-02-25" and tab.is_visible("Save trip")
  })
}

// The days of the trips that a search finds.
fn search(tab: BrowserTab, text: Str) -> List<Text> {
  tab.type(css("input[type=search]"), text)
  wait(2s)
  tab.texts(css("tbody a"))
}

test "a trip is found by its day as it's shown, and days still sort by date" {
  play(() => {
    Office { ann, bo, cy, .. } = open_office()
    ann.drove(february(25), [bo])
    bo.drove(february(26), [cy])
    (thursday, friday) = ("Thu, Feb 25, 2027", "Fri, Feb 26, 2027")
    tab = cy.client.open_tab("/trips")
    for text in [friday, "Fri", "Feb 26, 2027", "2027-02-26"] {
      expect search(tab, text) == [friday]
    }

    expect search(tab, "Thu") == [thursday]

    expect search(tab, "") == [friday, thursday]
    tab.click(css("th button", text: "Day"))
    expect tab.texts(css("tbody a")) == [thursday, friday]
  })
}

test "a trip is found by each of its cells as it's shown, on any weekday and in any language" {
  set_time_limit(5m)
  play(() => {
    Office { ann, bo, cy, .. } = open_office()
    for day in 22..=28 {
      ann.drove(february(day), [bo, cy], guests: [[ann, cy][day % 2].brings(1)])
    }

    tab = open_blank_tab()
    tab.set_language(each("en-US", "de", "fr", "ja", "vi"))
    tab.visit("/trips")
    sign_in_by_form(tab, "Di", "a-password")

    cells = tab.texts(css("tbody tr > *"))
    expect cells.size == 7 * 4
    for row in cells.chunks(4) {
      for text in row { expect search(tab, text).has(row[0]) }
      expect search(tab, row.join(" ")).has(row[0])
    }
  })
}

test "a search for Ed doesn't find every Wednesday" {
  play(() => {
    (Office { ann, bo, .. }, ed) = (open_office(), open_annex().ed)
    ann.drove(february(24), [bo])
    ann.drove(february(25), [ed])
    tab = ann.client.open_tab("/trips")
    expect search(tab, "Ed") == ["Thu, Feb 25, 2027"]
    expect search(tab, "wed") == ["Wed, Feb 24, 2027"]
  })
}

test "a search can mix a weekday with a name, and a driver's guests sort after her own name" {
  play(() => {
    Office { ann, bo, cy, di } = open_office()
    ann.drove(february(18), [cy], guests: [cy.brings(2)])
    ann.drove(february(19), [di])
    ann.drove(february(25), [bo], guests: [ann.brings(1)])
    bo.drove(february(26), [cy])
    tab = cy.client.open_tab("/trips")
    expect search(tab, "Fri") == ["Fri, Feb 26, 2027", "Fri, Feb 19, 2027"]
    expect search(tab, "Fri Bo") == ["Fri, Feb 26, 2027"]
    expect search(tab, "Thu Cy") == ["Thu, Feb 18, 2027"]
    expect search(tab, "guest") == ["Thu, Feb 25, 2027", "Thu, Feb 18, 2027"]

    expect search(tab, "").size == 4
    tab.click(css("th button", text: "Driver"))
    expect tab.texts(css("tbody .name-cell")) == ["Ann", "Ann", "Ann and 1 guest", "Bo"]
  })
}
