// One day of the week, with its tick, its cars and its riders.
import avatar { Avatar }
import icons { Icon }
import locale
import ../../share/hosting { with_guests }
import ../../share/naming { Name }
import ../../src/plan { Day }
import ../../src/rides
import ../../src/summaries { TripSummary }
import ./words

pub view DayCard(day: Day, is_today: Bool, has_car: Bool) {
  // On a past day that has a trip, one rider who is left over just didn't come.
  live shows_waiting = day.trips.is_empty()
    or day.waiting.size >= if day.status is :passed { 2 } else { 1 }

  <li class="day" aria-current={if is_today { "date" }}>
    <h3>
      <a href="/days/{day.date}">{locale.date(day.date, :weekday)}</a>
      <small>
        if is_today { "Today" } else { {locale.date(day.date, :month_and_day)} }
      </small>
    </h3>
    for saved in day.trips {
      TripSummary { driver, passengers, .. } = saved.summary
      <p class="verdict done"><Icon name={icons.check}/>"{driver.name.shown()} drove"</p>
      <Riders>
        for person in [driver] + passengers {
          <RiderRow name={person.name} guests={person.guests}/>
        }
      </Riders>
    }
    if @shows_waiting {
      <Verdict day={day}/>
      if day.status is :coming(:suggested(cars, _), likely) {
        if not likely.is_empty() { <p class="likely">{words.likely(likely)}</p> }
        for car in cars key car.driver.id {
          role = if car.passengers.is_empty() { "driving alone" } else { "driving" }
          <Riders is_carload={true}>
            <RiderRow name={car.driver.name} role={role}/>
            for rider in words.passengers_by_name(car, day.waiting) {
              <RiderRow name={rider.name}/>
            }
          </Riders>
        }
      } else {
        <Riders>
          for rider in day.waiting { <RiderRow name={rider.name}/> }
        </Riders>
      }
    }
    if day.may_tick { <TickBoxes day={day} has_car={has_car}/> }
  </li>
}

view Riders(children: view(), is_carload: Bool = false) {
  <ul class="riders" class.carload={is_carload} aria-label="Riders">children()</ul>
}

view RiderRow(name: Name, guests: Int = 0, role: Text? = none) {
  <li>
    <Avatar name={name.bare}/>
    <span class="name">{with_guests(name.shown(), guests)}</span>
    if role is some(text) { <span class="role">{text}</span> }
  </li>
}

view Verdict(day: Day) {
  match day.status {
    :passed => <p class="verdict">"No trip recorded"</p>
    :coming(:too_few_riders, _) => <p class="verdict">
      if day.waiting.is_empty() { "No riders yet" } else { "Needs a second rider" }
    </p>
    :coming(:too_few_seats(missing), _) => <p class="verdict stuck">
      <Icon name={icons.triangle_alert}/>{words.missing_seats(missing)}
    </p>
    :coming(:suggested(cars, _), _) => <p class="verdict turn">
      <Icon name={icons.car_front}/>{words.whose_turn(cars)}
    </p>
  }
}

// A tick shows at once, and goes back if the server refuses it.
view TickBoxes(day: Day, has_car: Bool) {
  live tick = Server.rides.set.pending_for(day.date)?.tick else day.my_tick
  live weekday = locale.date(day.date, :weekday)

  <div class="ticks" class.with-car={has_car}>
    <label class="tick">
      <input
        type="checkbox"
        aria-label="I need a ride on {@weekday}"
        checked={@tick is not :not_riding}
        on.change={Server.rides.set(day.date, if checked { :riding } else { :not_riding })}
      />
      "I need a ride"
    </label>
    if has_car and @tick is not :not_riding {
      <label class="offer">
        <input
          type="checkbox"
          aria-label="I can drive on {@weekday}"
          checked={@tick is :riding}
          on.change={Server.rides.set(
            day.date,
            if checked { :riding } else { :riding_without_car },
          )}
        />
        "I can drive"
      </label>
    }
  </div>
}
