// The example in README.md, step by step.
import test_tabs { BrowserTab, css, open_tab }
import server/scenarios { checkpoint, wait }
import ./browsing { sign_in_by_form }
import ./main { play }
import ./office { mailed_code }

fn save_seats(tab: BrowserTab, seats: Str) {
  tab.type("Your car", seats)
  tab.click("Save")
}

test "a new carpool gets from its first sign-in to its first balances" with scenarios, test_tabs {
  play(() => {
    (days_from_monday, today, next_day) = each((0, "Monday", "Tuesday"), (5, "Saturday", "Sunday"))
    wait(24h * days_from_monday)
    anns = open_tab("/")
    sign_in_by_form(anns, "admin", "a-password")
    anns.type("Your name", "Ann")
    save_seats(anns, "5")

    anns.click("Settings")
    if today == "Saturday" { anns.click("We ride on weekends too") }
    anns.type("Time zone", "berl")
    for step in ["Europe/Berlin", "Save", "People"] { anns.click(step) }
    since = checkpoint()
    anns.type("Their name", "Bo")
    anns.type("Their email", "bo@example.com")
    anns.click("Invite")

    bos = open_tab("/reset#{mailed_code("bo", since)}", browser: "private")
    bos.type("Password", "bos-password")
    for step in ["Set password", "Sign in with it"] { bos.click(step) }
    sign_in_by_form(bos, "bo", "bos-password")
    save_seats(bos, "4")

    anns.click("Week")
    for tab in [anns, bos] { tab.click("I need a ride on {today}") }
    wait(5s)
    expect anns.is_visible("You pick up Bo") and bos.is_visible("You go with Ann")

    for step in ["Drove today? Record the trip", "Save trip", "Balances"] { anns.click(step) }
    expect anns.texts(css("tbody :is(a, .amount)")) == ["Bo", "−0.50", "Ann", "+0.50"]

    anns.click("Week")
    for tab in [anns, bos] { tab.click("I need a ride on {next_day}") }
    expect bos.is_visible("You pick up Ann")
  })
}
