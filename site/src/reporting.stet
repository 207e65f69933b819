// Reporting a mistake in a trip, and the reports that are still open.
import calls
import icons { Icon }
import time { Date }
import widgets/dialog
import ../../src/reports { ListedReport }
import ../../src/summaries { SavedTrip }
import ./layout { Field }
import ./words

pub view ReportButton(date: Date, trip: SavedTrip) {
  var is_open = false

  <div><button on.click={@is_open = true}><Icon name={icons.flag}/>"Report a mistake"</button></div>
  if @is_open {
    <dialog.AlertDialog aria-label="Your report" on.close={@is_open = false}>
      <form
        on.submit={
          await Server.reports.send(date, trip.number, form)
          @is_open = false
        }
      >
        <hgroup>
          <h2>"Tell a coordinator"</h2>
          <p>"The trip says that {words.who_drove_whom(trip.summary)}."</p>
        </hgroup>
        <p>"Only you and the coordinators will see this."</p>
        <Field label="What's wrong" name="text" required autofocus autocomplete="off"/>
        <footer>
          <button type="button" on.click={@is_open = false}>"Cancel"</button>
          <button class="primary">"Send"</button>
        </footer>
      </form>
    </dialog.AlertDialog>
  }
}

pub view OpenReports(reports: List<ListedReport>, my_id: Str) {
  for listed in reports key "{listed.report.day} {listed.report.number} {listed.report.author_id}" {
    <ReportRow listed={listed} is_mine={listed.report.author_id == my_id}/>
  }
}

view ReportRow(listed: ListedReport, is_mine: Bool) {
  live report = listed.report
  live decision = calls.deciding_on(@report)

  <div class="alert report">
    <Icon name={icons.flag}/>
    <span>
      if is_mine { "You" } else { {@report.author.shown()} }
      if listed.is_removed { " reported a removed trip on " } else { " reported a trip on " }
      <a href="/days/{@report.day}">{words.day_name(@report.day)}</a>
      " ({words.who_drove_whom(listed.trip)}): "
      <q>{@report.text}</q>
      if listed.may_mean_earlier_trip {
        " This older report named only the day, so it may be about a trip that was removed earlier."
      }
    </span>
    <button class="small" on.click={await Server.reports.close(@decision.seen)}>
      if is_mine { "Withdraw" } else { "Mark as settled" }
    </button>
  </div>
}
