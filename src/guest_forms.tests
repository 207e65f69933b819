// Adding and correcting a trip's guests, through the page.
import test_tabs { css }
import server/scenarios { wait }
import ./browsing { add_guests, open_day, press_box, save_correction, shown_aboard, shown_balances }
import ./main { play }
import ./office { Office, correct_to, office_with_guest, open_office, roster, saved_roster }
import ./samples { february }

with scenarios, test_tabs

const day = february(26)

test "a form begins with no guests, and counts one as soon as they're added" {
  play(() => {
    ann = open_office().ann
    tab = open_day(ann, day)
    expect tab.count(css(".host")) == 0
    for step in ["Bo", "Cy", "Add a guest"] { tab.click(step) }
    expect tab.texts(css(".host option")) == ["Choose…", "Ann", "Bo", "Cy"]
    expect tab.is_focused("Whose guest")

    tab.click("Save trip")
    expect tab.count(css(".field-error")) == 1 and shown_balances(ann) == []
    tab.type("Whose guest", "Cy")
    expect tab.is_visible("With 4 aboard, each owes 1/4 of the trip, and Ann earns all of it.")
    expect tab.count(css(".alert")) == 0
    tab.click("Save trip")
    expect shown_aboard(tab) == ["Ann", "Bo", "Cy and 1 guest"]
    expect shown_balances(ann) == ["Ann +0.75", "Bo −0.25", "Cy −0.50"]
  })
}

test "a coordinator adds the driver's guests one by one, and her next form has none" {
  play(() => {
    di = open_office().di
    tab = open_day(di, day)
    tab.type("Who drove", "Ann")
    tab.click("Bo")
    for _ in 0..2 { add_guests(tab, "Ann") }
    tab.click("Save trip")
    expect shown_balances(di) == ["Ann +0.25", "Bo −0.25"]
    expect tab.is_visible("Record another car's trip") and tab.count(css(".host")) == 0
  })
}

test "guests count toward the warning about seats" {
  play(() => {
    cy = open_office().cy
    tab = open_day(cy, day)
    tab.click("Bo")
    expect tab.count(css(".alert")) == 0
    add_guests(tab, "Bo")
    expect tab.is_visible("That's more people than Cy has seats for. Is it right?")
    tab.click("Save trip")
    expect shown_balances(cy) == ["Bo −0.67", "Cy +0.67"]
  })
}

test "a form is refused with only a guest, or with a number of guests that can't be" {
  play(() => {
    ann = open_office().ann
    tab = open_day(ann, day)
    add_guests(tab, "Ann")
    expect not tab.has_text(css("form"), "each owes")
    tab.click("Save trip")
    expect tab.has_text(css("form"), "Tick from 1 to 14 people besides the driver.")

    tab.click("Bo")
    tab.type("Whose guest", "Bo")
    for count in ["14", "-1", "1.5", ""] {
      tab.type("How many", count)
      tab.click("Save trip")
      expect tab.count(css(".host .field-error")) == 1
        and not tab.has_text(css("form"), "each owes")
      expect shown_balances(ann) == []
    }

    tab.type("How many", "13")
    tab.click("Save trip")
    expect shown_balances(ann) == ["Ann +0.93", "Bo −0.93"]
  })
}

test "corrections move a guest, leave them alone and take them off, and a stale one is refused" {
  play(() => {
    di = office_with_guest().di
    (tab, stale) = (open_day(di, day), open_day(di, day))
    stale.click("Correct this trip")
    tab.click("Correct this trip")
    tab.type(css("dialog .host select"), "Bo")
    save_correction(tab)
    expect shown_balances(di) == ["Ann +0.75", "Bo −0.50", "Cy −0.25"]

    wait(each(0s, 30s))  // By then the change has reached the other page.
    stale.type("How many", "2")
    save_correction(stale)
    expect stale.has_text(css("dialog"), "while you were editing")
    expect shown_balances(di) == ["Ann +0.75", "Bo −0.50", "Cy −0.25"]

    tab.click("Correct this trip")
    tab.type(css("dialog select:not(.host select)"), "Cy")
    save_correction(tab)
    expect shown_balances(di) == ["Ann −0.25", "Bo −0.50", "Cy +0.75"]

    tab.click("Correct this trip")
    tab.click("Remove these guests")
    save_correction(tab)
    expect shown_balances(di) == ["Ann −0.33", "Bo −0.33", "Cy +0.67"]
    expect tab.texts(css(".history .what")) == [
      "Ann recorded that Ann drove Bo, and Cy and 1 guest.",
      "Di corrected it: Ann drove Bo and 1 guest, and Cy.",
      "Di corrected it: Cy drove Ann, and Bo and 1 guest.",
      "Di corrected it: Cy drove Ann and Bo.",
    ]
  })
}

test "after a refusal as out of date, a coordinator chooses whose guests to keep, and never both" {
  play(() => {
    Office { ann, bo, cy, di } = office_with_guest()
    tab = open_day(di, day)
    tab.click("Correct this trip")
    tab.type("Whose guest", "Ann")
    press_box(tab, "Di", within: "dialog")
    correct_to(di, day, roster(ann, [bo, cy], guests: [bo.brings(1)]))
    wait(each(0s, 30s))
    save_correction(tab)

    choice = each("Keep mine", "Use theirs")
    tab.click(choice)
    tab.click("Save correction")
    host = if choice == "Keep mine" { ann } else { bo }
    expect saved_roster(di, day).guests == [host.brings(1)]
    expect tab.count(css(".aboard .name")) == 4
  })
}

test "a form that doesn't touch the guests doesn't undo someone else's change to them" {
  play(() => {
    Office { ann, bo, cy, di } = office_with_guest()
    tab = open_day(di, day)
    tab.click("Correct this trip")
    correct_to(di, day, roster(ann, [bo, cy], guests: [bo.brings(1)]))
    wait(each(0s, 30s))
    press_box(tab, "Di", within: "dialog")
    save_correction(tab)
    expect tab.has_text(css("dialog"), "this has changed since you saw it")
    tab.click("Save correction")
    expect shown_aboard(tab) == ["Ann", "Bo and 1 guest", "Cy", "Di"]
  })
}

test "unticking a host doesn't drop their guest, or charge someone who wasn't aboard" {
  play(() => {
    di = office_with_guest().di
    tab = open_day(di, day)
    tab.click("Correct this trip")
    press_box(tab, "Cy", within: "dialog")
    expect tab.is_visible("Cy isn't aboard. Choose another host for these guests, or remove them.")
    save_correction(tab)
    expect tab.has_text(css("dialog"), "A guest's host has to be aboard.")
    tab.type("Whose guest", "Ann")
    tab.click("Save correction")
    expect shown_balances(di) == ["Ann +0.33", "Bo −0.33"]
  })
}

test "a guest stays in sight if their host leaves or joins another trip while the form is open" {
  play(() => {
    Office { ann, bo, cy, di } = open_office()
    tab = open_day(ann, day)
    for name in ["Bo", "Cy"] { tab.click(name) }
    add_guests(tab, "Cy")
    name = each("Cy", "Someone who has left")
    if name == "Cy" { cy.drove(day, [di]) } else { di.disables(cy) }

    wait(30s)
    tab.click("Untick them")
    expect tab.has_text(css(".host .alert"), "{name} isn't aboard.")
    tab.click("Remove these guests")
    tab.click("Save trip")
    expect tab.texts(css(`[aria-label="Ann's trip"] .name`)) == ["Ann", "Bo"]
  })
}

test "a double click removes just one host's guests" {
  play(() => {
    tab = open_day(open_office().ann, day)
    tab.click("Bo")
    add_guests(tab, "Ann")
    add_guests(tab, "Bo", count: "2")
    tab.double_click(css(".host:nth-child(1 of .host) button"))
    tab.click("Save trip")
    expect shown_aboard(tab) == ["Ann", "Bo and 2 guests"]
  })
}
