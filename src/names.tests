import test_tabs { BrowserTab, css }
import server/scenarios
import ./browsing { boxes_in_sight, open_day }
import ./main { play }
import ./office { Office, all_tick, open_office, rename }
import ./people
import ./samples { february, march }
import ./state { Person, State, UserName }

test "a space that nobody can see doesn't change who drives, or a list's order"
    with scenarios, test_tabs {
  play(() => {
    Office { ann, bo, di, .. } = open_office()
    all_tick(march(2), [ann, bo])
    for name in [" Bo", "\u{a0}Bo"] {
      rename(bo.client, name)
      expect open_day(di, march(2)).is_visible("Ann's turn")
    }

    rename(ann.client, "Sam Adams")
    rename(bo.client, "Sam  Young")
    expect open_day(di, march(2)).is_visible("Sam Adams's turn")

    di.client.send(Server.people.invite(" Zoe", "zoe@example.com", :member))
    expect di.client.open_tab("/people").texts(css("tbody small")).map(it => Text(it.cut('@').0))
      == ["admin", "Cy", "Di", "Ann", "Bo", "zoe"]
    expect boxes_in_sight(open_day(di, march(1)))
      == ["Admin", "Cy", "Di", "Sam Adams", "Sam Young", "Zoe"]
  })
}

// ## Any name, with anything in it that can't be seen

const spaces: List<Text> = [
  " ",
  "\t",
  "\n",
  "\u{a0}",
  "\u{2003}",
  "\u{2009}",
  "\u{202f}",
  "\u{2800}",
  "\u{3000}",
]

const invisibles: List<Text> = [
  "\u{1}",
  "\u{ad}",
  "\u{200b}",
  "\u{200d}",
  "\u{200e}",
  "\u{202a}",
  "\u{3164}",
  "\u{fe0f}",
  "\u{feff}",
]

// A place in either of those lists.
type Pick = Int where 0 <= it <= 8
type Unseen = space(Pick) | invisible(Pick)
type Run = List<Unseen> where it.size <= 2

// What's added to a name of two words. `inside` goes after its first letter.
data Padding { before: Run, inside: Pick?, between: Run, after: Run }

fn text_of(run: Run) -> Text {
  run
    .map(unseen => match unseen {
      :space(pick) => spaces[pick]
      :invisible(pick) => invisibles[pick]
    })
    .join("")
}

fn Padding.around(self, name: Str) -> Text {
  (first, some(last)) = name.cut(' ') else panic("it has two words")
  inside = if @inside is some(pick) { invisibles[pick] } else { "" }
  "{text_of(@before)}{first[..1]}{inside}{first[1..]} {text_of(@between)}{last}{text_of(@after)}"
}

fn letters(text: Str) -> Text {
  text.bytes.filter(byte => byte is 'A'..='Z' | 'a'..='z').utf8_lossy()
}

test "names are sorted as they look" (a: Padding, b: Padding, c: Padding, d: Padding) {
  in_order: List<Text> = [
    a.around("Jo Young"), b.around("joe adams"), c.around("Sam 9th"), d.around("Sam 10th"),
  ]
  var sorted = in_order.reversed()
  sort(edit sorted, name => name)
  expect sorted == in_order
}

// The Sams that a list has, in its order.
fn sams(tab: BrowserTab, selector: Str) -> List<Text> {
  tab.texts(css(selector)).flat_map(text => {
    letters(text).split_text("Sam").list()[1..].map(rest => Text(rest.first_bytes(5)))
  })
}

test "every screen has names in the order that they look" with scenarios, test_tabs {
  set_time_limit(5m)
  play(() => {
    // Whether it would sort early or late, it would take one of the others past Baker.
    unseen = (spaces + invisibles)[each(0..spaces.size + invisibles.size)]
    sam = each("{unseen}Sam ", "Sam {unseen}")
    Office { ann, bo, cy, di } = open_office()
    for (who, name) in [(bo, "{sam}Adams"), (cy, "Sam Baker"), (ann, "{sam}Young")] {
      rename(who.client, UserName.of(name) else panic("it's short enough"))
    }

    in_order: List<Text> = ["Adams", "Baker", "Young"]
    all_tick(march(2), [ann, bo, cy])
    tab = open_day(di, march(2))
    expect sams(tab, ".line .name") == in_order and sams(tab, ".cars li") == in_order

    for i, driver in [cy, ann, bo] { driver.drove(february(22 + i), [di]) }
    di.drove(february(26), [ann, bo, cy])
    for (address, selector) in [
      ("/days/2027-02-25", ".came label"),
      ("/days/2027-02-25", "option"),
      ("/days/2027-02-26", ".aboard .name"),
      ("/people", "tbody .who"),
      ("/balances", "tbody a"),
      ("/trips", "tbody td:nth-child(3)"),
    ] {
      tab.visit(address)
      expect sams(tab, selector) == in_order
    }

    for (address, header) in [
      ("/balances", "Name"),
      ("/trips", "Driver"),
      ("/balances/{di.id}", "Driver"),
    ] {
      tab.visit(address)
      tab.click(css("th button", text: header))
      expect sams(tab, "tbody .name-cell") == in_order
    }
  })
}

type Disguise =
  | widen_space(kind: Pick)
  | swap_space(kind: Pick)
  | add_mark(kind: Pick, at: u8)
  | shout

fn disguised(name: Str, disguise: Disguise) -> Text {
  match disguise {
    :widen_space(kind) => {
      (first, rest) = name.cut(' ')
      "{first} {spaces[kind]}{rest else ""}"
    }
    :swap_space(kind) => name.replace(" ", spaces[kind])
    :add_mark(kind, at) => {
      start = name.first_bytes(Int(at) % (name.size + 1))
      "{start}{invisibles[kind]}{name[start.size..]}"
    }
    :shout => unicode.upper(name)
  }
}

test "a name is taken just when it reads as a coworker's" (disguises: List<Disguise>) {
  readings: List<Text> = ["Zoë Ann Lee", "Zoe Ann Lee", "Zoëann Lee", "Zoë Ann", "山田 太郎"]
  for saved in readings {
    var db = State {}
    db.people.insert("coworker", Person { name: UserName(saved) })
    for reading in readings {
      var typed = copy reading
      for disguise in disguises { typed = disguised(typed, disguise) }
      expect db.is_name_taken("newcomer", typed) == (reading == saved)
    }
  }
}
