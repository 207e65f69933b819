import tasks
import test_tabs { css }
import server/scenarios { anonymous, becomes_true }
import ./ledger { march }
import ./main { play }
import ./office { Office, february, office_with_trips, open_office, roster }
import ./pool { change_settings }
import ./state { Person }

test "only the first record of a day is saved, and the second person is told" with scenarios {
  play(() => {
    Office { ann, bo, cy, di } = open_office()
    ann.drove(march(1), [bo])
    for late in [ann, bo, di] {
      expect late.drove(march(1), [cy]) fails e
        and e.message == "Ann has already recorded this day's trip, so yours wasn't saved."
    }
  })
}

test "of three drivers who record the same day at once, exactly one succeeds" with scenarios {
  play(() => {
    Office { ann, bo, cy, di } = open_office()
    drivers = [ann, bo, cy]
    simulate(only: [], () => {
      replies = tasks.map_index(drivers.size, i => {
        drivers[i].client.post_call(Server.trips.record(march(1), roster(drivers[i], [di])))
      })

      expect replies.count(reply => reply.status() == 200) == 1
      expect replies.count(reply => reply.contains("has already recorded")) == 2
    })
  })
}

test "only its driver or a coordinator records a trip" with scenarios {
  play(() => {
    Office { ann, bo, di, .. } = open_office()
    recording = Server.trips.record(march(1), roster(ann, [bo]))
    expect anonymous().send(recording) fails e and e.kind is :signed_out
    expect bo.client.send(recording) fails e and e.kind is :forbidden
    di.client.send(recording)
  })
}

test "a trip isn't recorded until its day has come in the carpool's time zone" with scenarios {
  play(() => {
    Office { ann, bo, di, .. } = open_office()
    change_settings(di.client, time_zone: "Pacific/Honolulu")
    expect ann.drove(march(1), [bo]) fails e and e.message.starts_with("That day hasn't come yet.")
    ann.drove(february(28), [bo])
  })
}

test "a trip isn't recorded for a mistyped year, but an old paper ledger can be copied in"
    with scenarios, test_tabs {
  play(() => {
    Office { ann, bo, di, .. } = open_office()
    for day in [Date.of(1027, 2, 25), Date.of(1999, 12, 31)] {
      expect ann.drove(day else never, [bo]) fails e and e.message == too_old_message
      expect di.drove(day else never, [bo]) fails e
        and e.message == "Check the year. Trips can be recorded from 2000 on."
    }

    for viewer in [ann, di] {
      expect not viewer.client.open_tab("/days/1999-12-31").is_visible("Save trip")
    }

    tab = di.client.open_tab("/days/2000-01-01")
    tab.type("Who drove", "Ann")
    tab.click("Bo")
    tab.click("Save trip")
    expect tab.is_visible("Ann drove")
  })
}

test "a trip needs 1 to 14 known passengers, and counts each of them once" {
  ids = List.filled_by(16, i => "{i}")
  var db = State {}
  for id in ids { db.people.insert(id, Person { name: "Someone" }) }

  expect crew_from(db, Roster { driver: "0", came: ["1", "0", "1"] }).head_count() == 2
  expect crew_from(db, Roster { driver: "0", came: ids[..15] }).head_count() == 15
  expect crew_from(db, Roster { driver: "0", came: ids }) fails _
  expect crew_from(db, Roster { driver: "0", came: ["0"] }) fails _
  expect crew_from(db, Roster { driver: "0", came: ["stranger"] }) fails _
  expect crew_from(db, Roster { driver: "stranger", came: ["1"] }) fails _
}

test "the trips are listed newest first, and can be searched" with scenarios, test_tabs {
  play(() => {
    tab = office_with_trips().cy.client.open_tab("/trips")
    expect tab.texts(css("tbody a"))
      == ["Fri, Feb 26, 2027", "Wed, Feb 24, 2027", "Tue, Feb 23, 2027"]
    expect tab.texts(css("tbody td:nth-child(2)")) == ["Ann", "Bo", "Ann"]
    expect tab.texts(css("tbody td:nth-child(3)")) == ["Bo, Cy, Di", "Ann, Cy, Di", "Cy, Di"]
    expect tab.texts(css("tbody td:nth-child(4)")) == ["4", "4", "3"]
    tab.type(css("input[type=search]"), "Bo")
    expect becomes_true(2s, () => tab.count(css("tbody a")) == 2)

    tab.type("Day of the trip", "2027-02-25")
    tab.click("Record a trip")
    expect tab.address() == "/days/2027-02-25" and tab.is_visible("Save trip")
  })
}
