// The first screen says whose turn is next, and has a week of days to tick.
import icons { Icon }
import locale
import time { Date }
import widgets/toasts
import ../../src/plan { Week }
import ../../src/pool
import ../../src/profile
import ../../src/reports
import ../../src/rides
import ./day_card { DayCard }
import ./getting_started { GettingStarted }
import ./layout { Shell }
import ./next_trip { NextTrip, NoTripYet }
import ./reporting { OpenReports }
import ./words

view WeekScreen(week: Date? = none) at "/" in Shell {
  live me = await Server.profile.me()
  live settings = await Server.pool.details()
  live shown = await Server.plan.week(week)
  live next = await Server.plan.next_trip()
  live unrecorded = await Server.plan.unrecorded_days()
  live open_reports = await Server.reports.list()

  <main class="flow">
    <h1 class="sr-only">"Whose turn to drive"</h1>
    <GettingStarted me={@me} time_zone={@settings.time_zone}/>
    if @next is some(day) {
      <NextTrip day={day} today={@shown.today} my_id={@me.id}/>
    } else {
      <NoTripYet/>
    }
    for reminder in @unrecorded {
      <p class="alert warning">
        <span>
          if reminder.has_trips { "A car may be missing from " } else { "No trip is recorded for " }
          <a href="/days/{reminder.date}">{words.day_name(reminder.date)}</a>
          if reminder.has_trips {
            ", since some who ticked it are on none of its trips."
          } else {
            ", so it doesn't count toward anyone's turn."
          }
        </span>
      </p>
    }
    <OpenReports reports={@open_reports} my_id={@me.id}/>
    <WeekHeader week={@shown}/>
    <ul class="week">
      for day in @shown.days {
        <DayCard
          day={day}
          is_today={day.date == @shown.today}
          has_car={(@me.profile.seats else 0) > 0}
        />
      }
    </ul>
  </main>
}

view WeekHeader(week: Week) {
  live days_away = week.monday.day_number() - week.today.monday().day_number()

  <div class="row">
    <h2>
      match @days_away {
        -7 => "Last week"
        0 => "This week"
        7 => "Next week"
        else => "Week of {locale.date(week.monday)}"
      }
    </h2>
    if week.monday.plus_days(-7) is some(earlier) {
      <a class="button ghost icon" href="/?week={earlier}" aria-label="Earlier week">
        <Icon name={icons.chevron_left}/>
      </a>
    }
    if week.monday.plus_days(7) is some(later) {
      <a class="button ghost icon" href="/?week={later}" aria-label="Later week">
        <Icon name={icons.chevron_right}/>
      </a>
    }
    if week.days.any(day => day.may_tick) {
      <button class="end" on.click={await repeat_last_week(week.monday)}>
        <Icon name={icons.repeat}/>"Repeat the week before"
      </button>
    }
  </div>
}

fn repeat_last_week(monday: Date) {
  added = await Server.rides.repeat_last_week(monday)
  if added == 0 {
    toasts.show("The week before has no more ticks to copy.")
  } else {
    toasts.show("Ticked {added.with_noun("day", "days")}.", kind: :success)
  }
}
