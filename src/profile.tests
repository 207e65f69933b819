import test_tabs
import server/scenarios
import ./main { play }
import ./office { Office, joined, open_office, rename }
import ./people

test "a newcomer is asked about their car until they've answered" with scenarios, test_tabs {
  play(() => {
    (tab, answer) = (joined("Ann").open_tab("/"), each("0", "5"))
    expect tab.is_visible("Do you have a car?")
    tab.type("Your car", answer)
    tab.click("Save")
    expect not tab.is_visible("Do you have a car?")
    tab.visit("/account")
    expect tab.value("Your car") == answer
  })
}

test "a car has room for a passenger, and is no larger than a van" {
  expect Seats.of(each(-1, 1, 16)) is none
  expect Seats.of(each(0, 2, 15)) is not none
}

test "nobody gets a coworker's name, whether by renaming, being invited or coming back"
    with scenarios {
  play(() => {
    Office { ann, bo, di, .. } = open_office()
    renaming = Server.profile.update(
      Edit.of(Profile { name: "Bo", seats: 4 }, Profile { name: " ANN", seats: 4 })
    )
    expect bo.client.send(renaming) fails e and e.message.starts_with("Someone else here is called")
    expect di.client.send(Server.people.invite("Ann", "other@example.com", :member)) fails e
      and e.message.starts_with("Someone else here is called")

    di.disables(ann)
    _ = bo.client.send(renaming)
    expect di.lets_back_in(ann) fails e and e.message.starts_with("Someone else here is called")
  })
}

test "a second space doesn't make a coworker's name free" with scenarios {
  play(() => {
    Office { ann, di, .. } = open_office()
    rename(ann.client, "Ann Lee")
    expect di.client.send(Server.people.invite("Ann  Lee", "other@example.com", :member)) fails e
      and e.message.starts_with("Someone else here is called")
  })
}
