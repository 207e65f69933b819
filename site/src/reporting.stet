// Reporting a mistake in a trip, and the reports that are still open.
import calls
import icons { Icon }
import time { Date }
import widgets/dialog
import ../../src/reports { OpenReport }
import ./layout { Field }
import ./words

pub view ReportButton(date: Date, number: Int) {
  var is_open = false

  <div><button on.click={@is_open = true}><Icon name={icons.flag}/>"Report a mistake"</button></div>
  if @is_open {
    <dialog.AlertDialog aria-label="Your report" on.close={@is_open = false}>
      <form
        on.submit={
          await Server.reports.send(date, number, form)
          @is_open = false
        }
      >
        <h2>"Tell a coordinator"</h2>
        <p>"Only you and the coordinators will see this."</p>
        <Field label="What's wrong" name="text" required autofocus autocomplete="off"/>
        <footer>
          <button type="button" on.click={@is_open = false}>"Cancel"</button>
          <button class="primary">"Send"</button>
        </footer>
      </form>
    </dialog.AlertDialog>
  }
}

pub view OpenReports(reports: List<OpenReport>, my_id: Str) {
  for report in reports key "{report.day} {report.number} {report.author_id}" {
    <ReportRow report={report} is_mine={report.author_id == my_id}/>
  }
}

view ReportRow(report: OpenReport, is_mine: Bool) {
  live decision = calls.deciding_on(report)

  <div class="alert report">
    <Icon name={icons.flag}/>
    <span>
      if is_mine { "You" } else { {report.author} }
      " reported "
      <a href="/days/{report.day}">{words.day_name(report.day)}</a> ": "
      <q>{report.text}</q>
    </span>
    <button class="small" on.click={await Server.reports.close(@decision.seen)}>
      if is_mine { "Withdraw" } else { "Mark as settled" }
    </button>
  </div>
}
