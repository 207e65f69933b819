// Steps that the scenes take in the page, and what they read back from it.
import test_tabs { BrowserTab, css }
import time { Date }
import ./office { Coworker }

pub fn sign_in_by_form(tab: BrowserTab, name: Str, password: Str) {
  tab.type("Email", "{name}@example.com")
  tab.type("Password", password)
  tab.click("Sign in")
}

pub fn open_day(viewer: Coworker, day: Date) -> BrowserTab { viewer.client.open_tab("/days/{day}") }

// The names on a day's saved trips, with each driver before their passengers.
pub fn shown_aboard(tab: BrowserTab) -> List<Text> { tab.texts(css(".aboard .name")) }

// The rows of the balances screen that aren't zero, by name.
pub fn shown_balances(viewer: Coworker) -> List<Text> {
  tab = viewer.client.open_tab("/balances")
  (names, amounts) = (tab.texts(css("tbody a")), tab.texts(css("tbody .amount")))
  rows = List.filled_by(names.size, i => "{names[i]} {amounts[i]}")
  rows.filter(row => not row.ends_with(" 0.00")).sorted()
}

// ## A trip's forms

// Like the ticks, these are read without opening the fold. `within` picks one of several forms.
pub fn boxes_in_sight(tab: BrowserTab, within: Str = "form") -> List<Text> {
  tab.texts(css("{within} .came label"))
}

// The driver's box is always ticked.
pub fn ticks_in_sight(tab: BrowserTab, within: Str = "form") -> List<Text> {
  tab.texts(css("{within} .came label:has(:checked)"))
}

pub fn press_box(tab: BrowserTab, name: Str, within: Str = "form") {
  tab.click(css("{within} .came label", text: name))
}

pub fn add_guests(tab: BrowserTab, host: Str, count: Str = "1") {
  last_host = ".host:nth-last-child(1 of .host)"
  tab.click("Add a guest")
  tab.type(css("{last_host} select"), host)
  if count != "1" { tab.type(css("{last_host} input"), count) }
}

pub fn save_correction(tab: BrowserTab, reason: Str = "A mistake") {
  tab.type("What was wrong", reason)
  tab.click("Save correction")
}

// Answers the question that "Remove this trip" asks.
pub fn confirm_removal(tab: BrowserTab, reason: Str = "Wrong day") {
  tab.type("What was wrong", reason)
  tab.click("Remove")
}
