// The fields that say who drove, who came and whose guests were aboard, for a record or a
// correction.
//
// `choices` is always the day's whole list, as the server sent it. Those of them who are on no
// other trip are `offered`, and only they have a box.
import editing { Draft }
import locale
import ../../src/days { Choice }
import ../../src/rosters { Roster }
import ./guest_fields { GuestFields }
import ./words

// `number` is that of the trip that's being corrected.
pub view RosterFields(edit roster: Draft<Roster>, choices: List<Choice>, number: Int? = none) {
  live offered = choices.filter(choice => choice.trip is none or choice.trip == number)
  live aboard = [@roster.driver.text()] + ticked_in(@roster)

  <DriverField roster={edit @roster} offered={@offered}/>
  <CameField roster={edit @roster} offered={@offered} aboard={@aboard}/>
  <LostTicks roster={edit @roster} offered={@offered} choices={choices}/>
  <GuestFields roster={edit @roster} aboard={@aboard} choices={choices}/>
  <Preview roster={@roster} offered={@offered}/>
}

fn ticked_in(roster: Draft<Roster>) -> List<Text> { roster.came.value() else [] }

view DriverField(edit roster: Draft<Roster>, offered: List<Choice>) {
  <div>
    <label>
      "Who drove"
      <select value={edit @roster.driver} required>
        if not offered.any(choice => choice.id == @roster.driver.text()) {
          <option value="">"Choose…"</option>
        }
        for choice in offered if choice.may_be_driver {
          <option value={choice.id}>{choice.name.shown()}</option>
        }
      </select>
      if not offered.all(choice => choice.may_be_driver) {
        <small>"If someone else drove, leave this for them or a coordinator."</small>
      }
    </label>
  </div>
}

// Those who have left are folded away, but a tick is never out of sight.
view CameField(edit roster: Draft<Roster>, offered: List<Choice>, aboard: List<Text>) {
  var kept_in_sight: List<Text> = []  // So that a box doesn't vanish as it's unticked.
  var focused_id: Text? = none        // So that the focus follows a box out of the fold.

  live folded = offered.filter(choice => {
    choice.name.has_left and not aboard.has(choice.id) and not @kept_in_sight.has(choice.id)
  })

  fn note_press(id: Text) {
    @kept_in_sight.push(id)
    @focused_id = id
  }

  <fieldset>
    <legend>"Who came"</legend>
    <Boxes
      roster={edit @roster}
      people={offered.filter(choice => not @folded.has(choice))}
      focused_id={@focused_id}
      on.press={note_press(value)}
    />
    if not @folded.is_empty() {
      <details>
        <summary>"People who have left"</summary>
        <Boxes roster={edit @roster} people={@folded} on.press={note_press(value)}/>
      </details>
    }
  </fieldset>
}

view Boxes(
  edit roster: Draft<Roster>,
  people: List<Choice>,
  focused_id: Text? = none,
  on.press: Text,
) {
  <div class="came">
    for person in people {
      <label>
        if person.id == @roster.driver.text() {
          <input type="checkbox" checked={true} disabled/>
        } else {
          <input
            type="checkbox"
            value={person.id}
            checked={edit @roster.came}
            autofocus={focused_id == person.id}
            on.change={on.press(person.id)}
          />
        }
        {person.name.shown()}
      </label>
    }
  </div>
}

// Someone can lose their box while the form is open, but stays ticked in the draft. If they're
// still among the choices, they're on another trip. If not, they've left, and this is a member's
// form.
view LostTicks(edit roster: Draft<Roster>, offered: List<Choice>, choices: List<Choice>) {
  live lost = ticked_in(@roster).filter(id => not offered.any(choice => choice.id == id))
  live on_other_trips = choices.filter(choice => @lost.has(choice.id))

  fn untick() {
    kept = ticked_in(@roster).filter(id => not @lost.has(id))
    @roster.came.set(kept)
  }

  if not @lost.is_empty() {
    <p class="alert warning" role="status">
      <span>
        if not @on_other_trips.is_empty() {
          "Another trip now has {locale.list(@on_other_trips.map(choice => choice.name.shown()))}. "
        }
        if @on_other_trips.size < @lost.size {
          "Someone who is ticked here has since left the carpool. "
        }
        <button type="button" class="link" on.click={untick()}>"Untick them"</button>
      </span>
    </p>
  }
}

// How the trip would be split, once the form says enough to tell.
view Preview(roster: Draft<Roster>, offered: List<Choice>) {
  driver = offered.first_where(choice => choice.id == roster.driver.text()) else return
  aboard = head_count(roster) else return

  <p class="muted" role="status">{words.split(aboard, driver.name.shown())}</p>
  if aboard > driver.seats {
    <p class="alert warning">
      "That's more people than {driver.name.shown()} has seats for. Is it right?"
    </p>
  }
}

// This is none if there's no passenger, or if a number of guests can't be read.
fn head_count(roster: Draft<Roster>) -> Int? {
  passengers = ticked_in(roster).count(id => id != roster.driver.text())
  if passengers == 0 { return none }
  var guests = 0
  for row in roster.guests { guests += try row.count.value() }
  1 + passengers + guests
}
