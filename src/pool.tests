import test_tabs { css, open_blank_tab }
import server/scenarios
import ./browsing { sign_in_by_form }
import ./main { play }
import ./office { change_settings, joined, signed_in }
import ./samples { march }

test "a coordinator names the carpool, and its time zone decides the date"
    with scenarios, test_tabs {
  play(() => {
    admin = signed_in("admin")
    expect admin.send(Server.pool.today()) == march(1)
    tab = open_blank_tab()
    tab.set_time_zone("Pacific/Honolulu")
    tab.visit("/")
    sign_in_by_form(tab, "admin", "a-password")
    tab.click("Set your time zone")
    tab.type("Name of the carpool", "Pali Highway")
    tab.type("Time zone", "honol")
    tab.click("Pacific/Honolulu")
    tab.click("Save")
    expect tab.texts(css(".brand")) == ["Pali Highway"]
    expect admin.send(Server.pool.today()) == Date.of(2027, 2, 28)
  })
}

test "a member can't change the settings, and nobody can choose an unknown zone" with scenarios {
  play(() => {
    expect change_settings(joined("Ann"), has_weekends: true) fails e and e.kind is :forbidden
    expect change_settings(signed_in("admin"), time_zone: "Mars/Olympus") fails e
      and e.message == "Choose a time zone from the list."
  })
}
