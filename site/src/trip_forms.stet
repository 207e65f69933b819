// The forms that say who drove, who came and whose guests were aboard.
import editing { Draft }
import locale
import time { Date }
import widgets/toasts
import ../../src/days { Choice }
import ../../src/rosters { Roster }
import ../../src/trips
import ./guest_fields { GuestFields }
import ./words

pub view RecordForm(date: Date, expected: Roster, choices: List<Choice>, is_first: Bool) {
  var draft = Draft<Roster>.blank().preset((edit new) => new.set(expected))
  var save_count = 0  // Each car begins with fresh fields.

  <form
    class="card"
    edits={edit @draft}
    key={date}
    on.submit={
      await Server.trips.record(date, form)
      toasts.show("The trip is recorded.", kind: :success)
      form.reset()
      @save_count += 1
    }
  >
    <h2>
      if is_first { "Record the trip" } else { "Record another car's trip" }
    </h2>
    <RosterFields key={@save_count} roster={edit @draft} everyone={choices}/>
    <footer><button class="primary">"Save trip"</button></footer>
  </form>
}

// `number` is that of the trip that's being corrected.
pub view RosterFields(edit roster: Draft<Roster>, everyone: List<Choice>, number: Int? = none) {
  var pressed: List<Text> = []  // Whose boxes have been pressed, in that order.

  live choices = everyone.filter(choice => choice.trip is none or choice.trip == number)
  live driver_id = @roster.driver.text()
  live ticked = @roster.came.value() else []
  live aboard = [@driver_id] + @ticked
  live passenger_count = @ticked.count(id => id != @driver_id)
  live guest_counts = @roster.guests.filter_map(row => row.count.value())
  live head_count = 1 + @passenger_count + @guest_counts.sum(count => Int(count))
  live is_countable = @passenger_count > 0 and @guest_counts.size == @roster.guests.size

  // A tick is never folded out of sight, and a box doesn't vanish as it's unticked.
  live folded = @choices.filter(choice => {
    choice.has_left and not @aboard.has(choice.id) and not @pressed.has(choice.id)
  })

  // Someone who leaves or is put on another trip while the form is open can lose their box, but
  // stays ticked in the draft.
  live still_offered = @ticked.filter(id => @choices.any(choice => choice.id == id))
  live elsewhere = everyone.filter(choice => @ticked.has(choice.id) and not @choices.has(choice))

  <div>
    <label>
      "Who drove"
      <select value={edit @roster.driver} required>
        if not @choices.any(choice => choice.id == @driver_id) {
          <option value="">"Choose…"</option>
        }
        for choice in @choices if choice.may_be_driver {
          <option value={choice.id}>{choice.name}</option>
        }
      </select>
      if not @choices.all(choice => choice.may_be_driver) {
        <small>"If someone else drove, leave this for them or a coordinator."</small>
      }
    </label>
  </div>
  <fieldset>
    <legend>"Who came"</legend>
    <CameBoxes
      roster={edit @roster}
      pressed={edit @pressed}
      choices={@choices.filter(choice => not @folded.has(choice))}
    />
    if not @folded.is_empty() {
      <details>
        <summary>"People who have left"</summary>
        <CameBoxes roster={edit @roster} pressed={edit @pressed} choices={@folded}/>
      </details>
    }
  </fieldset>
  if @still_offered != @ticked {
    <p class="alert warning" role="status">
      <span>
        if not @elsewhere.is_empty() {
          "Another trip now has {locale.list(@elsewhere.map(choice => choice.name))}. "
        }
        if @still_offered.size + @elsewhere.size < @ticked.size {
          "Someone who is ticked here has since left the carpool. "
        }
        <button type="button" class="link" on.click={@roster.came.set(@still_offered)}>
          "Untick them"
        </button>
      </span>
    </p>
  }
  <GuestFields roster={edit @roster} aboard={@aboard} everyone={everyone}/>
  if @is_countable and @choices.first_where(choice => choice.id == @driver_id) is some(driver) {
    <p class="muted" role="status">{words.split(@head_count, driver.name)}</p>
    if @head_count > driver.seats {
      <p class="alert warning">
        "That's more people than {driver.name} has seats for. Is it right?"
      </p>
    }
  }
}

view CameBoxes(edit roster: Draft<Roster>, edit pressed: List<Text>, choices: List<Choice>) {
  <div class="came">
    for choice in choices {
      <label>
        if choice.id == @roster.driver.text() {
          <input type="checkbox" checked={true} disabled/>
        } else {
          // The focus follows a box that comes out of the fold as it's ticked.
          <input
            type="checkbox"
            value={choice.id}
            checked={edit @roster.came}
            autofocus={@pressed.last() == choice.id}
            on.change={@pressed.push(choice.id)}
          />
        }
        {choice.name}
      </label>
    }
  </div>
}
