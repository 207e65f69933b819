// The form for a new trip.
import editing { Draft }
import time { Date }
import widgets/toasts
import ../../src/days { Choice }
import ../../src/rosters { Roster }
import ../../src/trips
import ./roster_fields { RosterFields }

pub view RecordForm(date: Date, expected: Roster, choices: List<Choice>, is_first: Bool) {
  var draft = Draft<Roster>.blank().preset((edit new) => new.set(expected))
  var save_count = 0  // Each car begins with fresh fields.

  <form
    class="card"
    edits={edit @draft}
    key={date}
    on.submit={
      await Server.trips.record(date, form)
      toasts.show("The trip is recorded.", kind: :success)
      form.reset()
      @save_count += 1
    }
  >
    <h2>
      if is_first { "Record the trip" } else { "Record another car's trip" }
    </h2>
    <RosterFields key={@save_count} roster={edit @draft} choices={choices}/>
    <footer><button class="primary">"Save trip"</button></footer>
  </form>
}
