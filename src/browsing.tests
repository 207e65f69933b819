// Steps that the scenes take in the page, and what they read back from it.
import test_tabs { BrowserTab, css }
import ./office { Coworker }

pub fn sign_in_by_form(tab: BrowserTab, name: Str, password: Str) {
  tab.type("Email", "{name}@example.com")
  tab.type("Password", password)
  tab.click("Sign in")
}

pub fn add_guests(tab: BrowserTab, host: Str, count: Str = "1") {
  last_host = ".host:nth-last-child(1 of .host)"
  tab.click("Add a guest")
  tab.type(css("{last_host} select"), host)
  if count != "1" { tab.type(css("{last_host} input"), count) }
}

// The rows of the balances screen that aren't zero, by name.
pub fn shown_balances(viewer: Coworker) -> List<Text> {
  tab = viewer.client.open_tab("/balances")
  (names, amounts) = (tab.texts(css("tbody a")), tab.texts(css("tbody .amount")))
  rows = List.filled_by(names.size, i => "{names[i]} {amounts[i]}")
  rows.filter(row => not row.ends_with(" 0.00")).sorted()
}
