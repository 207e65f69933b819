// A trip's forms, while others change that day's trips. leavers.tests has people who leave
// meanwhile.
import test_tabs { BrowserTab, css }
import server/scenarios { wait }
import ./browsing {
  boxes_in_sight, open_day, press_box, save_correction, shown_aboard, shown_balances,
  ticks_in_sight,
}
import ./corrections
import ./days
import ./main { play }
import ./office {
  Annex, Office, all_tick, correct_to, coworker, office_with_guest, open_annex, open_office, roster,
  the_admin,
}
import ./people
import ./samples { february, march }
import ./trips

with scenarios, test_tabs

test "an open form says that someone who is ticked is now on another trip, and can untick them" {
  play(() => {
    Office { ann, bo, cy, .. } = open_office()
    tab = open_day(bo, march(1))
    for name in ["Cy", "Di"] { tab.click(name) }
    ann.drove(march(1), [cy])
    wait(5s)
    expect tab.has_text(css("form .alert"), "Another trip now has Cy.")
      and not tab.has_text(css("form"), "has since left")
    tab.click("Save trip")
    expect tab.has_text(css("form"), "Ann has already recorded this day's trip for Cy,")
    for step in ["Untick them", "Save trip"] { tab.click(step) }
    expect shown_aboard(tab) == ["Ann", "Cy", "Bo", "Di"]
  })
}

test "one warning covers someone who is on another trip and someone who has left" {
  play(() => {
    (Office { ann, bo, cy, di }, ed) = (open_office(), coworker("Ed", 5))
    tab = open_day(ed, march(1))
    for name in ["Bo", "Cy", "Di"] { tab.click(name) }
    ann.drove(march(1), [bo])
    di.disables(cy)
    wait(5s)
    expect tab.texts(css("form .alert")) == [
      "Another trip now has Bo. Someone who is ticked here has since left the carpool. Untick them",
    ]

    tab.click("Untick them")
    expect tab.count(css("form .alert")) == 0
    tab.click("Save trip")
    expect shown_balances(di) == ["Ann +0.50", "Bo −0.50", "Di −0.50", "Ed +0.50"]
  })
}

test "a coordinator is asked again who drove, if that driver is put on another trip" {
  play(() => {
    Office { ann, bo, di, .. } = open_office()
    tab = open_day(di, march(1))
    tab.type("Who drove", "Bo")
    tab.click("Di")
    ann.drove(march(1), [bo])
    wait(5s)
    tab.click("Save trip")
    expect shown_aboard(tab) == ["Ann", "Bo"]
    tab.type("Who drove", "Cy")
    tab.click("Save trip")
    expect shown_aboard(tab) == ["Ann", "Bo", "Cy", "Di"]
  })
}

test "an untouched correction takes in a change of passengers, and its first save is accepted" {
  play(() => {
    (Office { ann, cy, di, .. }, day) = (office_with_guest(), february(26))
    tab = open_day(di, day)
    tab.click("Correct this trip")
    correct_to(the_admin(), day, roster(ann, [cy], guests: [cy.brings(1)]))
    wait(30s)
    expect ticks_in_sight(tab, within: "dialog") == ["Ann", "Cy"]

    press_box(tab, "Di", within: "dialog")
    save_correction(tab)
    expect shown_balances(di) == ["Ann +0.75", "Cy −0.50", "Di −0.25"]
  })
}

test "changing one trip leaves the open forms of the others as they are" {
  play(() => {
    (Office { ann, bo, cy, di }, Annex { ed, flo, gus, .. }) = (open_office(), open_annex())
    (clerk, day) = (coworker("Ivy", 0, :coordinator), march(1))
    ann.drove(day, [cy])
    bo.drove(day, [flo])

    (correcting, removing, recording) =
      (open_day(di, march(1)), open_day(di, march(1)), open_day(ed, march(1)))
    correcting.click(css(`[aria-label="Bo's trip"] button`, text: "Correct this trip"))
    expect boxes_in_sight(correcting, within: "dialog")
      == ["Admin", "Bo", "Di", "Ed", "Flo", "Gus", "Hal", "Ivy"]
    press_box(correcting, "Di", within: "dialog")
    removing.click(css(`[aria-label="Bo's trip"] button`, text: "Remove this trip"))
    recording.click("Hal")

    correct_to(clerk, day, roster(cy, [ann, gus]))
    if each(false, true) { clerk.removes(day) }

    wait(each(0s, 30s))
    (tab, button, effects) = each(
      (correcting, "Save correction", ["Bo +0.67", "Ed +0.50"]),
      (removing, "Remove", ["Ed +0.50", "Hal −0.50"]),
    )
    tab.type("What was wrong", "A mistake")
    tab.click(button)
    recording.click("Save trip")
    expect tab.count(css("dialog")) == 0
    expect effects.all(effect => shown_balances(di).has(effect))
    expect di.client.send(Server.corrections.history(day))[1].events.size == 2
  })
}

// ## Whatever happens while a form is open

type Form = members | coordinators | correction

// Cy has left, with a tick. Flo has left without one, and Gus is still here.
type Passenger = cy | flo | gus

type Step =
  | press_box(Passenger)
  | choose_as_driver(Passenger)
  | open_or_close_the_fold
  | reload
  | leave_or_return(Passenger)
  | other_car_comes_or_goes(with_them: Passenger?)
  | other_correction(Passenger)

type Steps = List<Step> where 4 <= it.size <= 12

fn open_form(tab: BrowserTab, form: Form) {
  if form is :correction {
    tab.click(css(".trip:nth-child(1 of .trip) button", text: "Correct this trip"))
  }
}

test "no tick is ever out of sight, and a form saves just those that it shows" (
  form: Form,
  steps: Steps,
) {
  set_time_limit(5m)
  play(() => {
    (Office { ann, bo, cy, di }, ed, day) = (open_office(), coworker("Ed", 2), march(1))
    (riders, admin) = ([cy, coworker("Flo", 0), coworker("Gus", 0)], the_admin())
    ann.drove(february(26), [riders[1]])
    all_tick(day, [ed, ann, cy, di])
    wait(24h)
    for leaver in riders[..2] { admin.disables(leaver) }
    if form is :correction { ed.drove(day, [cy, di]) }

    tab = open_day(if form is :members { ed } else { di }, day)
    open_form(tab, form)
    within = if form is :correction { "dialog" } else { "form.card" }
    for step in steps {
      saved = admin.client.send(Server.days.get(day)).day.trips
      accounts = admin.client.send(Server.people.list())
      account_of = riders.map(rider => accounts.first_where(it => it.id == rider.id) else never)
      match step {
        :press_box(who) => {
          box = css(
            "{within} .came label:has(:enabled)",
            showing: account_of[Int(who)].bare_name.text,
          )
          if tab.is_visible(box) { tab.click(box) }
        }
        :choose_as_driver(who) => {
          select = "{within} select"
          options = tab.texts(css("{select} option", showing: account_of[Int(who)].bare_name.text))
          if options is [option] { tab.type(css(select), option) }
        }
        :open_or_close_the_fold => {
          if tab.is_visible(css("{within} summary")) { tab.click(css("{within} summary")) }
        }
        :reload => {
          tab.reload()
          open_form(tab, form)
        }
        :leave_or_return(who) => {
          (rider, has_left) = (riders[Int(who)], account_of[Int(who)].is_disabled)
          if has_left { admin.lets_back_in(rider) } else { admin.disables(rider) }
        }
        :other_car_comes_or_goes(with_them) => {
          if saved.first_where(it => it.roster.driver == ann.id) is some(trip) {
            admin.removes(day, number: trip.number)
          } else {
            extra = riders.filter(it => with_them is some(who) and it.id == riders[Int(who)].id)
            free = extra.filter(it => not saved.any(trip => trip.roster.came.has(it.id)))
            admin.client.send(Server.trips.record(day, roster(ann, [bo] + free)))
          }
        }
        :other_correction(who) => {
          rider = riders[Int(who)]
          if form is :correction and not saved.any(trip => trip.roster.came.has(rider.id)) {
            correct_to(di, day, roster(ed, [rider]))
          }
        }
      }

      wait(5s)
      expect ticks_in_sight(tab, within: within).size == tab.count(css("{within} .came :checked"))
    }

    before = admin.client.send(Server.days.get(day)).day.trips
    in_sight = ticks_in_sight(tab, within: within)
    if form is :correction { tab.type("What was wrong", "A mistake") }
    tab.click(css("{within} button.primary"))
    for trip in admin.client.send(Server.days.get(day)).day.trips.filter(it => not before.has(it)) {
      expect ([trip.summary.driver] + trip.summary.passengers).map(it => it.name.shown()).sorted()
        == in_sight
    }
  })
}
