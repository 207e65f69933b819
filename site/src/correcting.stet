// A coordinator's buttons for a mistaken trip, and the history that everyone sees.
import calls
import editing { Draft }
import icons { Icon }
import locale
import time { Date }
import widgets/dialog
import ../../src/corrections { Event }
import ../../src/days { Choice }
import ../../src/rosters { Roster }
import ../../src/summaries { SavedTrip }
import ./layout { Field }
import ./roster_fields { RosterFields }
import ./words

pub view CorrectionButtons(date: Date, trip: SavedTrip, choices: List<Choice>) {
  live decision = calls.deciding_on(trip.roster)
  var is_correcting = false
  var is_removing = false

  <div class="row">
    <button on.click={@is_correcting = true}><Icon name={icons.pencil}/>"Correct this trip"</button>
    <button class="ghost" on.click={@is_removing = true}>
      <Icon name={icons.trash}/>"Remove this trip"
    </button>
  </div>
  if @is_correcting {
    <dialog.AlertDialog aria-label="Correct the trip" on.close={@is_correcting = false}>
      <CorrectionForm date={date} trip={trip} choices={choices} on.close={@is_correcting = false}/>
    </dialog.AlertDialog>
  }
  if @is_removing {
    <dialog.AlertDialog aria-label="Remove the trip" on.close={@is_removing = false}>
      <form on.submit={await Server.corrections.remove(date, trip.number, @decision.seen, form)}>
        <hgroup><h2>"Remove the trip?"</h2><p>"{words.who_drove_whom(trip.summary)}."</p></hgroup>
        <p>"It will stop counting toward anyone's balance, and will stay in this day's history."</p>
        <Field label="What was wrong" name="reason" required autofocus autocomplete="off"/>
        <footer>
          <button type="button" on.click={@is_removing = false}>"Cancel"</button>
          <button class="danger">"Remove"</button>
        </footer>
      </form>
    </dialog.AlertDialog>
  }
}

view CorrectionForm(date: Date, trip: SavedTrip, choices: List<Choice>, on.close) {
  // The guests stay as the form found them until a save has been refused. Otherwise a change to
  // them could slip into a form that's open but untouched, and the next would be made on top of it
  // unseen.
  var guests_when_opened = trip.roster.guests
  var has_been_refused = false
  var draft = Draft.of(Roster {
    ..trip.roster,
    guests: if @has_been_refused { trip.roster.guests } else { @guests_when_opened },
  })

  <form
    edits={edit @draft}
    key="{date} {trip.number}"
    on.submit={
      await Server.corrections.correct(date, trip.number, form) catch refusal {
        @has_been_refused = true
        fail refusal
      }

      on.close()
    }
  >
    <hgroup>
      <h2>"Correct the trip"</h2><p>"It says that {words.who_drove_whom(trip.summary)}."</p>
    </hgroup>
    <RosterFields roster={edit @draft} choices={choices} number={trip.number}/>
    <Field label="What was wrong" name="reason" required autocomplete="off"/>
    <footer>
      <button type="button" on.click={on.close()}>"Cancel"</button>
      <button class="primary">"Save correction"</button>
    </footer>
  </form>
}

pub view History(events: List<Event>) {
  <h3>"History"</h3>
  <ol class="list history">
    for i, event in events key i {
      <li>
        <div>
          <span class="what">
            match event.change {
              :recorded(trip) => "{event.by.shown()} recorded that {words.who_drove_whom(trip)}."
              :corrected(trip) => "{event.by.shown()} corrected it: {words.who_drove_whom(trip)}."
              :removed => "{event.by.shown()} removed the trip."
            }
          </span>
          <small>
            {locale.date_time(event.at)}
            if event.reason is some(reason) { " · " <q>{reason}</q> }
          </small>
        </div>
      </li>
    }
  </ol>
}
