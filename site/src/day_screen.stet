// One day: the trips that were made, and who is suggested for those still waiting.
import avatar { Avatar }
import icons { Icon }
import locale
import time { Date }
import ../../share/naming { Name }
import ../../share/suggestion { Rider, Turn }
import ../../src/corrections
import ../../src/days
import ../../src/profile
import ../../src/reports
import ./amount { Amount }
import ./layout { Shell }
import ./record_form { RecordForm }
import ./trip_cards { RemovedTrips, TripCard }
import ./words

view DayScreen(date: Date) at "/days/{date}" in Shell {
  live me = await Server.profile.me()
  live full = await Server.days.get(date)
  live histories = await Server.corrections.history(date)
  live all_reports = await Server.reports.list()
  live open_reports = @all_reports.filter(listed => listed.report.day == date)

  <title>{words.day_name(date)}</title>
  <main class="flow narrow">
    <header>
      <h1>{locale.date(date, :full)}</h1>
      <a class="button ghost" href="/?week={date}">
        <Icon name={icons.calendar_days}/>"See its week"
      </a>
    </header>
    for trip in @full.day.trips {
      <TripCard
        date={date}
        trip={trip}
        choices={@full.choices}
        reports={@open_reports}
        histories={@histories}
        me={@me}
      />
    }
    if @full.may_record {
      <RecordForm
        date={date}
        expected={@full.expected}
        choices={@full.choices}
        is_first={@full.day.trips.is_empty()}
      />
    }
    if @full.refusal is some(refusal) { <p class="alert">{refusal}</p> }
    if @full.day.status is :coming(turn, likely) {
      if @full.day.trips.is_empty() or not @full.line.is_empty() {
        <Line turn={turn} likely={likely} riders={@full.line} by_name={@full.day.waiting}/>
      }
    } else if @full.day.trips.is_empty() {
      <p class="muted">"If nobody drove that day, there's nothing to record."</p>
    }
    <RemovedTrips histories={@histories} reports={@open_reports} my_id={@me.id}/>
  </main>
}

view Line(turn: Turn, likely: List<Name>, riders: List<Rider>, by_name: List<Rider>) {
  live cars = turn.cars()

  // Where there have to be several cars, none is marked as too small.
  live seats_needed = if @cars.size > 1 { 0 } else { riders.size }

  <div class="card stack">
    <hgroup>
      match turn {
        :suggested(_, reason) => {
          <h2>{words.whose_turn(@cars)}</h2>
          if not likely.is_empty() { <p class="likely">{words.likely(likely)}</p> }
          for sentence in words.why(reason) { <p>{sentence}</p> }
        }
        :too_few_seats(missing) => {
          <h2>{words.missing_seats(missing)}</h2>
          <p>{words.too_few_seats(riders.size, missing)}</p>
        }
        :too_few_riders => {
          <h2>"No driver yet"</h2>
          <p>"One is suggested once two people are waiting for a ride."</p>
        }
      }
    </hgroup>
    if not @cars.is_empty() {
      <ul class="list cars" aria-label="Cars">
        for car in @cars key car.driver.id {
          <li><Icon name={icons.car_front}/><div>{words.who_with_whom(car, by_name)}</div></li>
        }
      </ul>
      <h3>"The line"</h3>
    }
    <ol class="list line">
      for rider in riders {
        <li>
          <Avatar name={rider.name.bare}/>
          <div>
            <span class="name">{rider.name.shown()}</span>
            <small>
              "{words.offer(rider.seats, @seats_needed)} · {words.last_drive(rider.last_drove)}"
            </small>
          </div>
          if @cars.any(car => car.driver.id == rider.id) {
            <span class="badge warning">"Suggested"</span>
          }
          <Amount points={rider.balance}/>
        </li>
      }
    </ol>
  </div>
}
