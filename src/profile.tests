import test_tabs
import server/scenarios { TestClient }
import ./account { joined }
import ./main { play }

pub fn set_seats(member: TestClient, seats: Seats) {
  before = member.send(Server.profile.me()).profile
  _ = member.send(Server.profile.update(Edit.of(before, Profile { ..before, seats })))
}

test "a newcomer is asked about their car until they've answered" with scenarios, test_tabs {
  play(() => {
    (tab, answer) = (joined("Ann").open_tab("/"), each("0", "5"))
    expect tab.is_visible("Do you have a car?")
    tab.type("Your car", answer)
    tab.click("Save")
    expect not tab.is_visible("Do you have a car?")
    tab.visit("/account")
    expect tab.value("Your car") == answer
  })
}

test "a car has room for a passenger, and is no larger than a van" {
  expect Seats.of(each(-1, 1, 16)) is none
  expect Seats.of(each(0, 2, 15)) is not none
}
