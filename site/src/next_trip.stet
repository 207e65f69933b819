// The banner that says whose turn it is next.
import locale
import time { Date }
import ../../src/plan { Day }
import ./car { Car }
import ./words

pub view NextTrip(day: Day, today: Date, my_id: Str) {
  <div class="next-trip">
    :coming(turn, _) = day.status else return
    <div class="sign">
      <p class="when">
        "Next trip · "
        if day.date == today { "Today" } else { {words.day_name(day.date)} }
      </p>
      match turn {
        :suggested(driver, reason) => {
          <h2>
            if driver.id == my_id {
              "It's your turn to drive"
            } else {
              "It's {driver.name}'s turn to drive"
            }
          </h2>
          <p>{words.why(reason)}</p>
          others = day.waiting.filter(rider => rider.id != driver.id).map(rider => rider.name)
          <p>"Picking up {locale.list(others)}."</p>
        }
        :no_car_fits(most_seats) => {
          <h2>"No car fits everyone"</h2>
          <p>{words.no_car_fits(day.waiting.size, most_seats)}</p>
        }
        :too_few_riders => {}
      }
      <a class="button" href="/days/{day.date}">
        if day.date == today { "Drove today? Record the trip" } else { "See who's in line" }
      </a>
    </div>
    if turn is :suggested(driver, _) { <Car driver={driver} riders={day.waiting}/> }
  </div>
}

pub view NoTripYet() {
  <div class="next-trip">
    <div class="sign">
      <p class="when">"Next trip"</p>
      <h2>"Nothing is planned yet"</h2>
      <p>"Tick the days that you need a ride. Once two of you have, a driver is suggested."</p>
    </div>
  </div>
}
