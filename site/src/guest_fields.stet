// The part of a trip's form that says whose guests came, and how many.
import editing { Draft }
import icons { Icon }
import ../../src/days { Choice }
import ../../src/rosters { GuestRow, Roster }

// `aboard` has the ids of the driver and of those who are ticked.
pub view GuestFields(edit roster: Draft<Roster>, aboard: List<Text>, choices: List<Choice>) {
  <fieldset class="guests">
    <legend>"Guests"</legend>

    // Removing a row gives the rest new keys, so that a double click doesn't remove two.
    for i, _ in @roster.guests key "{i} of {@roster.guests.size}" {
      // allow(old-index): a row is only written by its own fields, which never wait.
      <HostRow
        row={edit @roster.guests[i]}
        aboard={aboard}
        choices={choices}
        on.remove={_ = @roster.guests.remove(i)}
      />
    }
    if not @roster.guests.is_empty() {
      <small class="muted">"A guest's part is charged to their host, who has to be aboard."</small>
    }
    <div>
      <button type="button" on.click={@roster.guests.add().count.set(1)}>
        <Icon name={icons.plus}/>"Add a guest"
      </button>
    </div>
  </fieldset>
}

view HostRow(edit row: Draft<GuestRow>, aboard: List<Text>, choices: List<Choice>, on.remove) {
  live host_id = @row.host.text()
  live host = choices.first_where(choice => choice.id == @host_id)

  // A member's list loses someone who leaves while the form is open.
  live host_name = @host?.name.shown() else "Someone who has left"

  <div class="host">
    <div>
      <label>
        "Whose guest"
        <select value={edit @row.host} required autofocus={@host_id == ""}>
          if @host is none {
            <option value={@host_id}>
              if @host_id == "" { "Choose…" } else { {@host_name} }
            </option>
          }
          for choice in choices if aboard.has(choice.id) or choice.id == @host_id {
            <option value={choice.id}>{choice.name.shown()}</option>
          }
        </select>
      </label>
    </div>
    <div>
      <label>"How many" <input type="number" value={edit @row.count}/></label>
    </div>
    <button
      type="button"
      class="ghost icon"
      aria-label="Remove these guests"
      on.click={on.remove()}
    >
      <Icon name={icons.x}/>
    </button>

    // Guests stay when their host is unticked, so that none is dropped unnoticed.
    if @host_id != "" and not aboard.has(@host_id) and @row.count.value() != 0 {
      <p class="alert warning" role="status">
        "{@host_name} isn't aboard. Choose another host for these guests, or remove them."
      </p>
    }
  </div>
}
