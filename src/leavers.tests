// People who have left, in a trip's form.
import test_tabs { BrowserTab, css }
import server/scenarios { wait }
import ./browsing {
  boxes_in_sight, confirm_removal, open_day, press_box, save_correction, shown_balances,
  ticks_in_sight,
}
import ./days
import ./main { play }
import ./office { Office, all_tick, correct_to, coworker, open_office, roster, the_admin }
import ./people
import ./samples { february, march }
import ./trips

with scenarios, test_tabs

test "a coordinator records a leaver's first ride, and moves it to another day" {
  play(() => {
    Office { ann, cy, di, .. } = open_office()
    di.disables(cy)
    expect not di.client.open_tab("/balances").screen().contains("Cy")
    anns = open_day(ann, february(26))
    expect boxes_in_sight(anns) == ["Admin", "Ann", "Bo", "Di"]
    expect not anns.is_visible("People who have left")

    tab = open_day(di, february(26))
    tab.click("People who have left")
    expect tab.texts(css("details label")) == ["Cy (has left)"]
    tab.type("Who drove", "Ann")
    for step in ["Cy (has left)", "Save trip"] { tab.click(step) }
    expect shown_balances(di) == ["Ann +0.50", "Cy −0.50"]

    tab.click("Remove this trip")
    confirm_removal(tab)
    tab.visit("/days/2027-02-25")
    tab.type("Who drove", "Cy (has left)")
    for step in ["Ann", "Save trip"] { tab.click(step) }
    expect shown_balances(di) == ["Ann −0.50", "Cy +0.50"]
  })
}

fn correct_by_pressing(tab: BrowserTab, names: [Str]) {
  tab.click("Correct this trip")
  tab.click(css("dialog summary"))
  for name in names { press_box(tab, name, within: "dialog") }
  save_correction(tab)
}

test "corrections put on someone whose invitation was withdrawn, and put a leaver back" {
  play(() => {
    Office { ann, cy, di, .. } = open_office()
    ann.drove(february(26), [cy])
    di.disables(cy)
    di.client.send(Server.people.withdraw(di.invites("Eve")))

    tab = open_day(di, february(26))
    correct_by_pressing(tab, ["Eve (has left)", "Cy (has left)"])
    expect shown_balances(di) == ["Ann +0.50", "Eve −0.50"]
    correct_by_pressing(tab, ["Cy (has left)"])
    expect shown_balances(di) == ["Ann +0.67", "Cy −0.33", "Eve −0.33"]
    expect boxes_in_sight(tab) == ["Admin", "Bo", "Di"] and tab.count(css("details")) == 0
    expect tab.texts(css("option")) == ["Admin", "Bo", "Di"]
  })
}

test "someone who leaves while they're ticked in a coordinator's form stays in sight" {
  play(() => {
    Office { cy, di, .. } = open_office()
    tab = open_day(di, february(26))
    tab.type("Who drove", "Ann")
    for name in ["Bo", "Cy"] { tab.click(name) }
    the_admin().disables(cy)
    wait(5s)
    expect ticks_in_sight(tab) == ["Ann", "Bo", "Cy (has left)"]
    expect not tab.is_visible("Untick them")
    tab.click("Save trip")
    expect shown_balances(di) == ["Ann +0.67", "Bo −0.33", "Cy −0.33"]
  })
}

test "someone who has left stays in sight, ticked, when another car is recorded" {
  play(() => {
    (Office { ann, bo, cy, di }, ed) = (open_office(), coworker("Ed", 2))
    all_tick(march(1), [ed, ann, cy, di])
    wait(24h)
    di.disables(cy)

    tab = open_day(ed, march(1))
    expect ticks_in_sight(tab) == ["Ann", "Cy (has left)", "Di", "Ed"]
    tab.click("Ann")
    ann.drove(march(1), [bo])
    wait(5s)
    expect ticks_in_sight(tab) == ["Cy (has left)", "Di", "Ed"]

    tab.click("Cy (has left)")
    expect tab.is_visible("Cy (has left)") and ticks_in_sight(tab) == ["Di", "Ed"]
    tab.click("Save trip")
    expect shown_balances(di) == ["Ann +0.50", "Bo −0.50", "Di −0.50", "Ed +0.50"]
  })
}

test "a box comes out of the fold with the focus when it's ticked, until the form is saved" {
  play(() => {
    Office { ann, cy, di, .. } = open_office()
    ann.drove(february(25), [cy])
    di.disables(cy)

    tab = open_day(di, february(26))
    for step in ["People who have left", "Cy (has left)"] { tab.click(step) }
    expect ticks_in_sight(tab) == ["Cy (has left)", "Di"] and tab.count(css("details")) == 0
    expect tab.is_focused("Cy (has left)")
    tab.press("space")
    expect ticks_in_sight(tab) == ["Di"] and tab.is_focused("Cy (has left)")

    for step in ["Bo", "Save trip"] { tab.click(step) }
    expect boxes_in_sight(tab) == ["Admin", "Ann"]
    expect tab.is_visible("People who have left")
  })
}

// ## Whatever happens while a form is open

type Form = members | coordinators | correction

// Cy has left, with a tick. Flo has left without one, and Gus is still here.
type Passenger = cy | flo | gus

type Step =
  | press_box(Passenger)
  | choose_as_driver(Passenger)
  | open_or_close_the_fold
  | reload
  | leave_or_return(Passenger)
  | other_car_comes_or_goes(with_them: Passenger?)
  | other_correction(Passenger)

type Steps = List<Step> where 4 <= it.size <= 12

fn open_form(tab: BrowserTab, form: Form) {
  if form is :correction {
    tab.click(css(".trip:nth-child(1 of .trip) button", text: "Correct this trip"))
  }
}

test "no tick is ever out of sight, and a form saves just those that it shows" (
  form: Form,
  steps: Steps,
) {
  set_time_limit(5m)
  play(() => {
    (Office { ann, bo, cy, di }, ed, day) = (open_office(), coworker("Ed", 2), march(1))
    (riders, admin) = ([cy, coworker("Flo", 0), coworker("Gus", 0)], the_admin())
    ann.drove(february(26), [riders[1]])
    all_tick(day, [ed, ann, cy, di])
    wait(24h)
    for leaver in riders[..2] { admin.disables(leaver) }
    if form is :correction { ed.drove(day, [cy, di]) }

    tab = open_day(if form is :members { ed } else { di }, day)
    open_form(tab, form)
    within = if form is :correction { "dialog" } else { "form.card" }
    for step in steps {
      saved = admin.client.send(Server.days.get(day)).day.trips
      accounts = admin.client.send(Server.people.list())
      account_of = riders.map(rider => accounts.first_where(it => it.id == rider.id) else never)
      match step {
        :press_box(who) => {
          box = css("{within} .came label:has(:enabled)", showing: account_of[Int(who)].name)
          if tab.is_visible(box) { tab.click(box) }
        }
        :choose_as_driver(who) => {
          select = "{within} select"
          options = tab.texts(css("{select} option", showing: account_of[Int(who)].name))
          if options is [option] { tab.type(css(select), option) }
        }
        :open_or_close_the_fold => {
          if tab.is_visible(css("{within} summary")) { tab.click(css("{within} summary")) }
        }
        :reload => {
          tab.reload()
          open_form(tab, form)
        }
        :leave_or_return(who) => {
          (rider, has_left) = (riders[Int(who)], account_of[Int(who)].is_disabled)
          if has_left { admin.lets_back_in(rider) } else { admin.disables(rider) }
        }
        :other_car_comes_or_goes(with_them) => {
          if saved.first_where(it => it.roster.driver == ann.id) is some(trip) {
            admin.removes(day, number: trip.number)
          } else {
            extra = riders.filter(it => with_them is some(who) and it.id == riders[Int(who)].id)
            free = extra.filter(it => not saved.any(trip => trip.roster.came.has(it.id)))
            admin.client.send(Server.trips.record(day, roster(ann, [bo] + free)))
          }
        }
        :other_correction(who) => {
          rider = riders[Int(who)]
          if form is :correction and not saved.any(trip => trip.roster.came.has(rider.id)) {
            correct_to(di, day, roster(ed, [rider]))
          }
        }
      }

      wait(5s)
      expect ticks_in_sight(tab, within: within).size == tab.count(css("{within} .came :checked"))
    }

    before = admin.client.send(Server.days.get(day)).day.trips
    in_sight = ticks_in_sight(tab, within: within)
    if form is :correction { tab.type("What was wrong", "A mistake") }
    tab.click(css("{within} button.primary"))
    for trip in admin.client.send(Server.days.get(day)).day.trips.filter(it => not before.has(it)) {
      expect ([trip.summary.driver] + trip.summary.passengers).map(it => it.name).sorted()
        == in_sight
    }
  })
}
