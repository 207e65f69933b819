import test_tabs { css, open_blank_tab }
import server/scenarios { TestClient }
import ./account { joined, sign_in_by_form, signed_in }
import ./ledger { march }
import ./main { play }

pub fn change_settings(client: TestClient, time_zone: Str = "UTC", has_weekends: Bool = false) {
  before = client.send(Server.pool.details())
  _ = client.send(Server.pool.update(Edit.of(before, Details {
    ..before,
    time_zone,
    has_weekends,
  })))
}

test "a coordinator names the carpool, and its time zone decides the date"
    with scenarios, test_tabs {
  play(() => {
    admin = signed_in("admin")
    expect admin.send(Server.pool.today()) == march(1)
    tab = open_blank_tab()
    tab.set_time_zone("Pacific/Honolulu")
    tab.visit("/")
    sign_in_by_form(tab, "admin", "a-password")
    tab.click("Set your time zone")
    tab.type("Name of the carpool", "Pali Highway")
    tab.type("Time zone", "honol")
    tab.click("Pacific/Honolulu")
    tab.click("Save")
    expect tab.texts(css(".brand")) == ["Pali Highway"]
    expect admin.send(Server.pool.today()) == Date.of(2027, 2, 28)
  })
}

test "a member can't change the settings, and nobody can choose an unknown zone" with scenarios {
  play(() => {
    expect change_settings(joined("Ann"), has_weekends: true) fails e and e.kind is :forbidden
    expect change_settings(signed_in("admin"), time_zone: "Mars/Olympus") fails e
      and e.message == "Choose a time zone from the list."
  })
}
