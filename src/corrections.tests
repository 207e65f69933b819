import tasks
import server/scenarios
import ./balances
import ./main { play }
import ./office { Coworker, Office, coworker, february, office_with_trips, roster }
import ./days

with scenarios

pub fn saved_roster(viewer: Coworker, day: Date) -> Roster {
  viewer.client.send(Server.days.get(day)).roster else panic("that day has no trip")
}

pub fn correct_to(coordinator: Coworker, day: Date, changed: Roster) {
  change = Edit.of(saved_roster(coordinator, day), changed)
  _ = coordinator.client.send(Server.corrections.correct(day, change, "A mistake"))
}

// The balances of Ann, Bo, Cy and Di, in twelfths of a trip.
fn twelfths(viewer: Coworker) -> List<Int> {
  viewer.client.send(Server.balances.list())[1..5].map(it => it.balance / 30_030)
}

test "correcting or removing a trip moves the balances and the last drive" {
  play(() => {
    Office { ann, bo, cy, di } = office_with_trips()
    expect twelfths(di) == [14, 6, -10, -10]
    correct_to(di, february(26), roster(cy, [bo]))
    expect twelfths(di) == [5, 3, -1, -7]
    expect di.client.send(Server.balances.statement(ann.id)).standing.last_drove == february(23)

    seen = Seen.of(saved_roster(di, february(26)))
    di.client.send(Server.corrections.remove(february(26), seen, "Snow day"))
    expect twelfths(di) == [5, 9, -7, -7]
  })
}

test "a member can't correct or remove a trip, even their own" {
  play(() => {
    Office { ann, bo, .. } = office_with_trips()
    (day, saved) = (february(26), saved_roster(ann, february(26)))
    correcting = Server.corrections.correct(day, Edit.of(saved, roster(ann, [bo])), "Mine")
    expect ann.client.send(correcting) fails e and e.kind is :forbidden
    expect ann.client.send(Server.corrections.remove(day, Seen.of(saved), "Mine")) fails e
      and e.kind is :forbidden
  })
}

test "a correction has to change something" {
  play(() => {
    Office { ann, cy, di, .. } = office_with_trips()
    expect correct_to(di, february(23), roster(ann, [di, cy])) fails e
      and e.message == "That's how the trip is already recorded."
  })
}

test "when two coordinators act on the same trip at once, neither undoes the other" {
  play(() => {
    (Office { ann, bo, di, .. }, ed) = (office_with_trips(), coworker("Ed", 0, :coordinator))
    (day, saved) = (february(26), saved_roster(di, february(26)))
    simulate(only: [], () => {
      replies = tasks.map_index(3, i => match i {
        0 => di.client.post_call(
          Server.corrections.correct(day, Edit.of(saved, roster(ann, [bo])), "One")
        )
        1 => ed.client.post_call(
          Server.corrections.correct(day, Edit.of(saved, roster(bo, [ann])), "Two")
        )
        else => ed.client.post_call(Server.corrections.remove(day, Seen.of(saved), "Three"))
      })

      expect replies.count(reply => reply.status() == 200) == 1
      expect di.client.send(Server.corrections.history(day)).size == 2
    })
  })
}
