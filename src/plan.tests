import server/scenarios { wait }
import ./main { play }
import ./office {
  Annex, Coworker, Office, all_tick, change_settings, open_annex, open_office, set_seats,
}
import ./samples { february, march }

fn days_for(viewer: Coworker, containing: Date? = none) -> List<Day> {
  viewer.client.send(Server.plan.week(containing)).days
}

// The days of March that someone is reminded of.
fn reminders(viewer: Coworker) -> List<Int> {
  viewer.client.send(Server.plan.unrecorded_days()).map(reminder => reminder.date.day)
}

// Gives each coming day's suggested drivers, with the likely ones in brackets.
fn suggestions(viewer: Coworker, containing: Date? = none) -> List<Text> {
  days_for(viewer, containing).filter_map(day => match day.status {
    :coming(:suggested(cars, _), likely) => {
      drivers = cars.map(car => car.driver.name.shown()).join(", ")
      later = likely.map(name => name.shown()).join(", ")
      some(if likely.is_empty() { drivers } else { "{drivers} ({later})" })
    }
    else => none
  })
}

test "suggestions go by recorded trips, and the forecast by planned ones too" with scenarios {
  play(() => {
    Office { ann, bo, di, .. } = open_office()
    for date in [1, 2, 3, 8] { all_tick(march(date), [ann, bo, di]) }
    expect suggestions(di) == ["Ann", "Ann (Bo)", "Ann"]
    expect suggestions(di, march(10)) == ["Ann (Bo)"]

    ann.drove(march(1), [bo, di])
    expect suggestions(di) == ["Bo", "Bo (Ann)"]
  })
}

test "two riders who are level take turns by who drove least recently" with scenarios {
  play(() => {
    Office { ann, bo, .. } = open_office()
    ann.drove(february(26), [bo])
    bo.drove(february(25), [ann])
    all_tick(march(1), [ann, bo])
    expect suggestions(ann) == ["Bo"]
  })
}

test "nobody is suggested who has too few seats, has left their car at home, or has left"
    with scenarios {
  play(() => {
    Office { ann, bo, cy, di } = open_office()
    ann.drove(february(26), [cy])
    all_tick(march(1), [bo, cy])
    all_tick(march(2), [ann, bo, cy])
    all_tick(march(3), [ann, cy])
    bo.ticks(march(3), :riding_without_car)
    expect suggestions(di).map(it => Text(it.cut(' ').0)) == ["Cy", "Bo", "Ann"]

    set_seats(cy.client, 3)
    expect suggestions(di) == ["Cy", "Cy (Bo)", "Cy"]

    di.disables(cy)
    expect days_for(di).map(day => day.waiting.size) == [1, 2, 2, 0, 0]
    expect suggestions(di) == ["Bo", "Ann"]
  })
}

test "repeating last week adds its ticks to the days that are still open" with scenarios {
  play(() => {
    Office { ann, bo, .. } = open_office()
    for date in [1, 3, 4] { ann.ticks(march(date)) }
    ann.ticks(march(11), :riding_without_car)
    bo.ticks(march(5))
    wait(8 * 24h)
    expect ann.client.send(Server.rides.repeat_last_week(march(8))) == 1
    expect days_for(ann).map(day => day.my_tick)
      == [:not_riding, :not_riding, :riding, :riding_without_car, :not_riding]
  })
}

test "repeating last week offers a car only on the days that had it" with scenarios {
  play(() => {
    Office { ann, bo, .. } = open_office()
    ann.drove(february(26), [bo])
    bo.ticks(march(2), :riding_without_car)
    bo.ticks(march(3))
    for date in [9, 10] { ann.ticks(march(date)) }
    expect bo.client.send(Server.rides.repeat_last_week(march(8))) == 2

    days = days_for(bo, march(8))
    expect days.map(day => day.my_tick)
      == [:not_riding, :riding_without_car, :riding, :not_riding, :not_riding]
    expect days[1].status is :coming(:suggested([car], :only_car), _) and car.driver.id == ann.id
    expect days[2].status is :coming(:suggested([next], :furthest_behind), _)
      and next.driver.id == bo.id
  })
}

test "repeating last week doesn't take back a car that's already offered" with scenarios {
  play(() => {
    bo = open_office().bo
    bo.ticks(march(2), :riding_without_car)
    bo.ticks(march(9))
    expect bo.client.send(Server.rides.repeat_last_week(march(8))) == 0
    expect days_for(bo, march(8))[1].my_tick == :riding
  })
}

test "a repeat ticks today for someone who is on no trip, and not for someone who is"
    with scenarios {
  play(() => {
    Office { ann, bo, cy, .. } = open_office()
    all_tick(march(1), [bo, cy])
    wait(7 * 24h)
    ann.drove(march(8), [bo])
    expect [bo, cy].map(it => it.client.send(Server.rides.repeat_last_week(march(8)))) == [0, 1]
  })
}

test "after the first car, the day goes on for those who are still waiting" with scenarios {
  play(() => {
    (Office { ann, bo, di, .. }, Annex { ed, flo, .. }) = (open_office(), open_annex())
    all_tick(march(1), [ann, bo, ed])
    ann.drove(march(1), [bo])
    expect bo.ticks(march(1), :not_riding) fails _
    expect [bo, ed, flo].map(it => days_for(it)[0].may_tick) == [false, true, true]
    expect di.client.send(Server.plan.next_trip()) is none

    flo.ticks(march(1))
    expect suggestions(di) == ["Ed"]
    expect di.client.send(Server.plan.next_trip())?.waiting.map(it => it.name.shown())
      == ["Ed", "Flo"]

    wait(24h)
    expect [ed, flo, di].all(it => reminders(it) == [1])
      and [ann, bo].all(it => reminders(it) == [])
    ed.drove(march(1), [flo])
    expect [ed, flo, di].all(it => reminders(it) == [])
  })
}

test "a weekend day is shown if the carpool runs then, or if someone has ticked it" with scenarios {
  play(() => {
    Office { ann, di, .. } = open_office()
    wait(5 * 24h)
    expect days_for(ann).map(day => day.date.day) == [8, 9, 10, 11, 12]
    ann.ticks(march(7))
    expect days_for(ann).map(day => day.date.day) == [1, 2, 3, 4, 5, 7]
    change_settings(di.client, has_weekends: true)
    expect days_for(ann).size == 7
    for edge in [Date.of(0, 1, 1), Date.of(9999, 12, 31)] {
      expect days_for(ann, edge).all(day => not day.may_tick)
    }
  })
}

test "riders and coordinators are reminded for a week of a trip that wasn't recorded"
    with scenarios {
  play(() => {
    Office { ann, bo, cy, di } = open_office()
    for date in [1, 2, 4] { all_tick(march(date), [ann, bo]) }
    ann.ticks(march(3))
    ann.drove(march(1), [bo])
    wait(3 * 24h)
    expect reminders(ann) == [2] and reminders(di) == [2]
    expect reminders(cy).is_empty()
    wait(6 * 24h)
    expect reminders(ann) == [4]
  })
}

test "someone who leaves keeps their past ticks, and nobody is reminded of their later ones"
    with scenarios {
  play(() => {
    Office { ann, bo, di, .. } = open_office()
    for date in [1, 2] { all_tick(march(date), [ann, bo]) }
    wait(24h)
    di.disables(bo)
    wait(24h)
    expect days_for(ann).map(day => day.waiting.size) == [2, 1, 0, 0, 0]
    expect reminders(ann) == [1]
  })
}

test "someone who has left doesn't need a seat when a new time zone brings yesterday back"
    with scenarios {
  play(() => {
    Office { bo, cy, di, .. } = open_office()
    all_tick(march(1), [bo, cy, di])
    wait(16h)  // It's Tuesday in UTC, and Monday afternoon in Honolulu.
    di.disables(bo)
    change_settings(di.client, time_zone: "Pacific/Honolulu")
    expect suggestions(di) == ["Cy"]
    expect days_for(di)[0].waiting.map(rider => rider.name.shown()) == ["Cy", "Di"]
  })
}
