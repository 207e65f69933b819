// The trips on a day's screen, each with its own reports and history.
import avatar { Avatar }
import time { Date }
import ../../share/hosting { with_guests }
import ../../src/corrections { TripHistory }
import ../../src/days { Choice }
import ../../src/profile { Me }
import ../../src/reports { ListedReport }
import ../../src/summaries { SavedTrip }
import ./amount { Amount }
import ./correcting { CorrectionButtons, History }
import ./reporting { OpenReports, ReportButton }
import ./words

// `reports` and `histories` are those of the whole day.
pub view TripCard(
  date: Date,
  trip: SavedTrip,
  choices: List<Choice>,
  reports: List<ListedReport>,
  histories: List<TripHistory>,
  me: Me,
) {
  live driver = trip.summary.driver
  live aboard = [@driver] + trip.summary.passengers
  live own_reports = reports.filter(listed => listed.report.number == trip.number)

  <article class="card stack trip" aria-label="{@driver.name.shown()}'s trip">
    <hgroup>
      <h2>"{@driver.name.shown()} drove"</h2>
      <p>{words.split(trip.summary.head_count, @driver.name.shown())}</p>
    </hgroup>
    <OpenReports reports={@own_reports} my_id={me.id}/>
    <ul class="list aboard">
      for person in @aboard {
        <li>
          <Avatar name={person.name.bare}/>
          <div class="name">{with_guests(person.name.shown(), person.guests)}</div>
          if person.id == @driver.id { <span class="badge success">"Driver"</span> }
          <Amount points={person.change}/>
        </li>
      }
    </ul>
    if me.is_coordinator {
      <CorrectionButtons date={date} trip={trip} choices={choices}/>
    } else if @own_reports.is_empty() {
      <ReportButton date={date} trip={trip}/>
    }
    if histories.first_where(it => it.number == trip.number) is some(history) {
      <History events={history.events}/>
    }
  </article>
}

pub view RemovedTrips(histories: List<TripHistory>, reports: List<ListedReport>, my_id: Str) {
  for i, history in histories key i {
    if not history.is_removed { continue }
    <article class="card stack removed">
      <hgroup>
        <h2>"Removed trip"</h2>
        <p>"It said that {words.who_drove_whom(history.trip)}."</p>
      </hgroup>
      <OpenReports
        reports={reports.filter(it => it.report.number == history.number)}
        my_id={my_id}
      />
      <History events={history.events}/>
    </article>
  }
}
