// One day: why its driver is suggested, and then the trip that was made.
import avatar { Avatar }
import icons { Icon }
import locale
import time { Date }
import ../../src/corrections
import ../../src/days
import ../../src/profile
import ../../src/reports
import ../../src/trips { Roster }
import ../../src/turn { Rider, Turn }
import ./amount { Amount }
import ./layout { Shell }
import ./trip_cards { RemovedTrips, TripCard }
import ./trip_forms { RecordForm }
import ./words

view DayScreen(date: Date) at "/days/{date}" in Shell {
  live me = await Server.profile.me()
  live full = await Server.days.get(date)
  live histories = await Server.corrections.history(date)
  live all_reports = await Server.reports.list()
  live open_reports = @all_reports.filter(listed => listed.report.day == date)
  live expected = expected_roster(@full.day.waiting, @me.id)

  <title>{words.day_name(date)}</title>
  <main class="flow narrow">
    <header>
      <h1>{locale.date(date, :full)}</h1>
      <a class="button ghost" href="/?week={date}">
        <Icon name={icons.calendar_days}/>"See its week"
      </a>
    </header>
    for trip in @full.day.trips {
      <TripCard
        date={date}
        trip={trip}
        choices={@full.choices}
        reports={@open_reports}
        histories={@histories}
        me={@me}
      />
    }
    if @full.may_record {
      <RecordForm date={date} expected={@expected} choices={@full.choices}/>
    }
    if @full.refusal is some(refusal) { <p class="alert">{refusal}</p> }
    if @full.day.status is :coming(turn, _) {
      if @full.day.trips.is_empty() or not @full.line.is_empty() {
        <Line turn={turn} riders={@full.line}/>
      }
    } else if @full.day.trips.is_empty() {
      <p class="muted">"If nobody drove that day, there's nothing to record."</p>
    }
    <RemovedTrips histories={@histories} reports={@open_reports} my_id={@me.id}/>
  </main>
}

// Someone who looks in on other people's day isn't taken for its driver.
fn expected_roster(riders: [Rider], my_id: Text) -> Roster {
  came = riders.map(rider => rider.id)
  Roster { driver: if came.is_empty() or came.has(my_id) { my_id } else { "" }, came }
}

view Line(turn: Turn, riders: List<Rider>) {
  <div class="card stack">
    <hgroup>
      match turn {
        :suggested(driver, reason) => {
          <h2>"{driver.name}'s turn"</h2>
          <p>{words.why(reason)}</p>
        }
        :no_car_fits(most_seats) => {
          <h2>"No car fits everyone"</h2>
          <p>{words.no_car_fits(riders.size, most_seats)}</p>
        }
        :too_few_riders => {
          <h2>"No driver yet"</h2>
          <p>"One is suggested once two people are waiting for a ride."</p>
        }
      }
    </hgroup>
    <ol class="list line">
      for rider in riders {
        <li>
          <Avatar name={rider.name}/>
          <div>
            <span class="name">{rider.name}</span>
            <small>
              "{words.offer(rider.seats, riders.size)} · {words.last_drive(rider.last_drove)}"
            </small>
          </div>
          if turn is :suggested(driver, _) and driver.id == rider.id {
            <span class="badge warning">"Suggested"</span>
          }
          <Amount points={rider.balance}/>
        </li>
      }
    </ol>
  </div>
}
