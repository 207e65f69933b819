// These tests break each rule on purpose. The mutations never do, so nothing else would notice if
// a rule were weakened or removed.
import ./crew { GuestCount }
import ./samples { crew_of, february, march }

// Ann and Bo are members, and Cy is a coordinator. It's March 2, and Ann drove Bo yesterday.
// Ed ticked February 26, and has since left.
fn sample_state() -> State {
  var sample = State {}
  for id in ["ann", "bo", "cy"] { sample.people.insert(id, Person { name: id }) }
  sample.people.insert("former bo", Person { name: "bo", has_left: true })
  sample.people.insert("ed", Person { name: "ed", has_left: true })
  sample.trips.insert((march(1), 1), trip_by("ann", crew_of("ann", ["bo"])))
  sample.corrections.insert((march(2), 2, 0), removal_by("cy"))
  sample.reports.insert((march(1), 1, "bo"), Private("bo", Report { text: "I was ill" }))
  for day in [1, 3] {
    sample.rides.insert((march(day), "ann"), Ride { offers_car: true })
  }

  sample.rides.insert((february(26), "ed"), Ride { offers_car: false })
  sample
}

fn now() -> Moment { march(2).start_of_day() }

fn trip_by(recorded_by: Str, crew: Crew) -> Trip { Trip { crew, recorded_by, recorded_at: now() } }

// Returns the first rule that this edit breaks.
fn broken_rule(user_id: Str, make_edit: fn(edit State)) -> Text? {
  before = sample_state()
  role: Role = if user_id == "cy" { :coordinator } else { :member }
  var after = copy before, tx = saved_state.fake_tx(user_id, now(), role.rank())
  make_edit(edit after)
  saved_state.run_rules(before, after, edit tx)
  tx.broken_rule.map(rule => "{rule.text()}")
}

fn is_allowed(user_id: Str, make_edit: fn(edit State)) -> Bool {
  broken_rule(user_id, make_edit) is none
}

// Returns those of Ann, Bo and Cy whom the rules let make this edit.
fn who_may(make_edit: fn(edit State)) -> List<Text> {
  everyone: List<Text> = ["ann", "bo", "cy"]
  everyone.filter(id => is_allowed(id, make_edit))
}

test "only a coordinator adds or changes someone else" {
  expect who_may(db => db.people.put("ann", Person { name: "Anna" })) == ["ann", "cy"]
  expect who_may(db => db.people.put("di", Person { name: "Di" })) == ["cy"]
}

test "nobody gets the name of someone who is still in the carpool" {
  id = each("ann", "newcomer", "former bo")
  expect who_may(db => db.people.put(id, Person { name: "bo" })).is_empty()
  expect who_may(db => db.people.put(id, Person { name: " BO" })).is_empty()
  expect is_allowed("cy", db => db.people.put(id, Person { name: "ed" }))
}

test "only you say how many seats your car has" {
  expect who_may(db => db.people.put("ann", Person { name: "ann", seats: 4 })) == ["ann"]
}

test "only a coordinator changes the settings" {
  expect who_may(db => { db.settings.has_weekends = true }) == ["cy"]
}

test "only its driver or a coordinator records a trip, and in their own name" {
  crew = crew_of("ann", ["bo"])
  expect who_may(db => db.trips.put((march(2), 1), trip_by("ann", crew))) == ["ann"]
  expect who_may(db => db.trips.put((march(2), 1), trip_by("bo", crew))).is_empty()
  expect who_may(db => db.trips.put((march(2), 1), trip_by("cy", crew))) == ["cy"]
}

test "no trip is recorded for a day that hasn't come" {
  expect who_may(db => db.trips.put((march(3), 1), trip_by("cy", crew_of("cy", ["bo"])))).is_empty()
}

test "no trip is recorded for a year before 2000" {
  year = each(0, 1999, 2000)
  (day, trip) = (Date.of(year, 6, 1) else never, trip_by("cy", crew_of("cy", ["bo"])))
  expect is_allowed("cy", db => db.trips.put((day, 1), trip)) == (year == 2000)
}

test "a trip that's already saved for such a year can still be removed" {
  day = Date.of(1027, 2, 25) else never
  var before = sample_state(), tx = saved_state.fake_tx("cy", now(), Role.coordinator.rank())
  before.trips.insert((day, 1), removal_by("cy").was)
  var after = copy before
  after.trips.remove((day, 1))
  after.corrections.insert((day, 1, 0), removal_by("cy"))
  saved_state.run_rules(before, after, edit tx)
  expect tx.broken_rule is none
}

test "only a coordinator records a trip more than 14 days back" {
  (days_back, by) = (each(0, 14, 15, 9000), each("ann", "cy"))
  (day, trip) = (march(2).plus_days(-days_back) else never, trip_by(by, crew_of("ann", ["bo"])))
  expect is_allowed(by, db => db.trips.put((day, 1), trip)) == (by == "cy" or days_back <= 14)
}

test "only a coordinator includes someone who has left and has no tick for that day" {
  crew = each(crew_of("ann", ["ed"]), crew_of("ann", ["bo", "ed"]), crew_of("ed", ["ann"]))
  (day, by) = (each(25, 26, 27), each(crew.driver, "cy"))
  expect is_allowed(by, db => db.trips.put((february(day), 1), trip_by(by, crew)))
    == (by == "cy" or day == 26)
}

test "a new trip never takes the place of one that was removed" {
  expect broken_rule("cy", db => db.trips.put((march(2), 2), trip_by("cy", crew_of("cy", ["bo"]))))
    == "a new trip never takes the place of one that was removed"
}

test "nobody is on two trips on one day, as driver or passenger" {
  clashing = each(
    crew_of("ann", ["cy"]),
    crew_of("bo", ["cy"]),
    crew_of("cy", ["ann"]),
    crew_of("cy", ["ed", "bo"]),
  )
  expect broken_rule("cy", db => db.trips.put((march(1), 2), trip_by("cy", clashing)))
    == "nobody is on two trips on one day"
  expect is_allowed("cy", db => db.trips.put((march(1), 2), trip_by("cy", crew_of("cy", ["ed"]))))

  by_correction = broken_rule("cy", db => {
    db.trips.put((march(1), 2), trip_by("cy", crew_of("cy", ["ed"])))
    db.trips.put((march(1), 1), trip_by("ann", crew_of("ann", ["ed"])))
    db.corrections.put((march(1), 1, 0), Correction {
      ..removal_by("cy"),
      became: crew_of("ann", ["ed"]),
    })
  })

  expect by_correction == "nobody is on two trips on one day"
}

test "a saved trip isn't replaced or removed without a correction" {
  second = trip_by(each("bo", "cy"), crew_of("bo", ["ann"]))
  expect who_may(db => db.trips.put((march(1), 1), second)).is_empty()
  expect who_may(db => db.trips.remove((march(1), 1))).is_empty()
}

fn removal_by(by: Str) -> Correction {
  was = trip_by("ann", crew_of("ann", ["bo"]))
  Correction { by, at: now(), reason: "Snow day", was, became: none }
}

fn broken_by_removal(user_id: Str, correction: Correction) -> Text? {
  broken_rule(user_id, db => {
    db.trips.remove((march(1), 1))
    db.corrections.put((march(1), 1, 0), correction)
  })
}

// Two rules refuse each of these, so this names the first, or it could be weakened unnoticed.
test "only a coordinator corrects a trip, and the correction says truly who changed what" {
  (truthful, other) = (removal_by("cy"), crew_of("bo", ["ann"]))
  untrue = each(
    removal_by("ann"),
    Correction { ..truthful, became: other },
    Correction { ..truthful, was: trip_by("bo", other) },
  )

  expect broken_by_removal("cy", truthful) is none
  expect broken_by_removal("cy", untrue) == "a saved trip only changes with a correction"
  expect broken_by_removal("cy", Correction { ..truthful, at: now() - 1h }) == untrue_correction
  expect broken_by_removal(each("ann", "bo"), each(truthful, untrue))
    == "only a coordinator changes a saved trip"
}

const untrue_correction = "a correction says truly who changed a trip, when and how"

test "nobody adds a correction when no trip has changed" {
  (by, day) = (each("ann", "cy"), march(each(1, 3)))
  became: Crew? = each(none, crew_of("ann", ["bo"]), crew_of("bo", ["ann"]))
  correction = Correction { ..removal_by(by), became }
  expect broken_rule(each("ann", "cy"), db => db.corrections.put((day, 1, 0), correction))
    == untrue_correction
}

test "a second correction can't be slipped in beside a true one" {
  key = each((march(1), 1, 1), (march(1), 1, -1), (march(1), 2, 0), (march(2), 2, 1))
  broken = broken_rule("cy", db => {
    db.trips.remove((march(1), 1))
    db.corrections.put((march(1), 1, 0), removal_by("cy"))
    db.corrections.put(key, removal_by("cy"))
  })

  expect broken == untrue_correction
}

fn who_may_correct(corrected: Trip) -> List<Text> {
  who_may(db => {
    db.trips.put((march(1), 1), corrected)
    db.corrections.put((march(1), 1, 0), Correction { ..removal_by("cy"), became: corrected.crew })
  })
}

test "a trip always says who first recorded it, and when" {
  corrected = trip_by("ann", crew_of("bo", ["ann"]))
  expect who_may_correct(corrected) == ["cy"]
  expect who_may_correct(Trip { ..corrected, recorded_by: "cy" }).is_empty()
  expect who_may_correct(Trip { ..corrected, recorded_at: now() + 1h }).is_empty()

  backdated = Trip { ..trip_by("ann", crew_of("ann", ["bo"])), recorded_at: now() - 1h }
  expect who_may(db => db.trips.put((march(2), 1), backdated)).is_empty()
}

test "a saved trip's guests only change by a coordinator's correction" {
  crew = Crew { ..crew_of("ann", ["bo"]), guests: Map.of_pairs([("bo", GuestCount(1))]) }
  expect who_may(db => db.trips.put((march(1), 1), trip_by("ann", crew))).is_empty()
  expect who_may_correct(trip_by("ann", crew)) == ["cy"]
}

test "corrections are never edited or removed" {
  expect who_may(db => db.corrections.remove((march(2), 2, 0))).is_empty()
  expect who_may(db => db.corrections.put((march(2), 2, 0), removal_by("bo"))).is_empty()
}

test "everyone on a trip is in the ledger, and stays there" {
  crew = each(crew_of("cy", ["stranger"]), crew_of("stranger", ["cy"]))
  expect who_may(db => db.trips.put((march(2), 1), trip_by("cy", crew))).is_empty()
  expect who_may(db => db.people.remove("bo")).is_empty()
}

test "only you tick your days, and only until they've passed" {
  ride = Ride { offers_car: true }
  expect who_may(db => db.rides.put((march(2), "bo"), ride)) == ["bo"]
  expect who_may(db => db.rides.put((march(1), "bo"), ride)).is_empty()
}

test "only you write your report, and only you or a coordinator close it" {
  rewritten = Private("bo", Report { text: "All is well" })
  expect who_may(db => db.reports.put((march(1), 1, "bo"), rewritten)) == ["bo"]
  expect who_may(db => db.reports.remove((march(1), 1, "bo"))) == ["bo", "cy"]
}

test "someone else only removes your tick if you're leaving, and its day hasn't passed" {
  expect who_may(db => db.rides.remove((march(3), "ann"))) == ["ann"]

  day = each(1, 3)
  may_remove = is_allowed("cy", db => {
    db.people.put("ann", Person { name: "ann", has_left: true })
    db.rides.remove((march(day), "ann"))
  })

  expect may_remove == (day == 3)
}
