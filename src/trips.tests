import tasks
import test_tabs { css }
import server/scenarios { anonymous }
import ./browsing { shown_balances }
import ./main { play }
import ./office { Annex, Office, change_settings, open_annex, open_office, roster }
import ./samples { february, march }

test "only the first record that has someone is saved, and the second person is told"
    with scenarios {
  play(() => {
    Office { ann, bo, cy, di } = open_office()
    ann.drove(march(1), [bo])
    for (late, passenger, name) in [
      (ann, cy, "Ann"),
      (bo, cy, "Bo"),
      (di, ann, "Ann"),
      (di, bo, "Bo"),
    ] {
      expect late.drove(march(1), [passenger]) fails e
        and e.message
          == "Ann has already recorded this day's trip for {name}, so yours wasn't saved."
    }
  })
}

test "a refusal names everyone in common and who recorded them, ahead of a member's limits"
    with scenarios {
  play(() => {
    (Office { ann, bo, cy, di }, Annex { ed, flo, gus, hal }) = (open_office(), open_annex())
    di.disables(hal)
    di.client.send(Server.trips.record(february(1), roster(ann, [cy, gus])))
    expect ed.drove(february(1), [gus, hal]) fails e and e.message.starts_with("Di has already")
    expect ed.drove(february(1), [flo]) fails e and e.message == too_old_message

    di.client.send(Server.trips.record(march(1), roster(ann, [cy, gus])))
    bo.drove(march(1), [flo])
    expect ed.drove(march(1), [hal, gus, flo, di, cy]) fails e
      and e.message
        == "Di has already recorded this day's trip for Cy and Gus, and "
          + "Bo has already recorded this day's trip for Flo, so yours wasn't saved."
  })
}

test "two cars that are recorded at once are both saved, and nobody in them is recorded again"
    with scenarios, test_tabs {
  play(() => {
    (Office { ann, bo, cy, di }, Annex { ed, flo, gus, .. }) = (open_office(), open_annex())
    (day, cars) = (february(26), [(ann, cy), (bo, flo)])
    simulate(only: [], () => {
      _ = tasks.map_index(2, i => cars[i].0.drove(day, [cars[i].1]))
    })

    expect cy.drove(day, [ed]) fails e
      and e.message == "Ann has already recorded this day's trip for Cy, so yours wasn't saved."
    expect di.client.send(Server.trips.record(day, roster(ann, [gus]))) fails e
      and e.message == "Ann has already recorded this day's trip for Ann, so yours wasn't saved."
    expect shown_balances(di) == ["Ann +0.50", "Bo +0.50", "Cy −0.50", "Flo −0.50"]

    tab = di.client.open_tab("/trips")
    expect tab.texts(css("tbody td:nth-child(2)")).sorted() == ["Ann", "Bo"]
  })
}

test "of two records at once that share a passenger, one is saved, and nothing of the other"
    with scenarios {
  play(() => {
    (Office { ann, bo, cy, di }, flo) = (open_office(), open_annex().flo)
    records = [(ann, roster(ann, [cy])), (bo, roster(bo, [cy, flo]))]
    simulate(only: [], () => {
      are_saved = tasks.map_index(2, i => {
        records[i].0.client.post_call(Server.trips.record(february(25), records[i].1)).status()
          == 200
      })

      expect are_saved[0] != are_saved[1]
      expect di.client.send(Server.trips.list()).map(it => "{it.driver.text}: {it.passengers}")
        == [if are_saved[0] { "Ann: Cy" } else { "Bo: Cy, Flo" }]
    })
  })
}

test "of three drivers who record the same passenger at once, exactly one succeeds" with scenarios {
  play(() => {
    Office { ann, bo, cy, di } = open_office()
    drivers = [ann, bo, cy]
    simulate(only: [], () => {
      replies = tasks.map_index(drivers.size, i => {
        drivers[i].client.post_call(Server.trips.record(march(1), roster(drivers[i], [di])))
      })

      expect replies.count(reply => reply.status() == 200) == 1
      expect replies.count(reply => reply.contains("has already recorded")) == 2
    })
  })
}

test "only its driver or a coordinator records a trip" with scenarios {
  play(() => {
    Office { ann, bo, di, .. } = open_office()
    recording = Server.trips.record(march(1), roster(ann, [bo]))
    expect anonymous().send(recording) fails e and e.kind is :signed_out
    expect bo.client.send(recording) fails e and e.kind is :forbidden
    di.client.send(recording)
  })
}

test "a trip isn't recorded until its day has come in the carpool's time zone" with scenarios {
  play(() => {
    Office { ann, bo, di, .. } = open_office()
    change_settings(di.client, time_zone: "Pacific/Honolulu")
    expect ann.drove(march(1), [bo]) fails e and e.message.starts_with("That day hasn't come yet.")
    ann.drove(february(28), [bo])
  })
}

test "a trip isn't recorded for a mistyped year, but an old paper ledger can be copied in"
    with scenarios, test_tabs {
  play(() => {
    Office { ann, bo, di, .. } = open_office()
    for day in [Date.of(1027, 2, 25), Date.of(1999, 12, 31)] {
      expect ann.drove(day else never, [bo]) fails e and e.message == too_old_message
      expect di.drove(day else never, [bo]) fails e
        and e.message == "Check the year. Trips can be recorded from 2000 on."
    }

    for viewer in [ann, di] {
      expect not viewer.client.open_tab("/days/1999-12-31").is_visible("Save trip")
    }

    tab = di.client.open_tab("/days/2000-01-01")
    tab.type("Who drove", "Ann")
    tab.click("Bo")
    tab.click("Save trip")
    expect tab.is_visible("Ann drove")
  })
}
