// The banner that says whose turn it is next.
import time { Date }
import ../../src/plan { Day }
import ./car { Car }
import ./words

pub view NextTrip(day: Day, today: Date, my_id: Str) {
  <div class="next-trip">
    :coming(turn, _) = day.status else return
    <div class="sign">
      <p class="when">
        "Next trip · "
        if day.date == today { "Today" } else { {words.day_name(day.date)} }
      </p>
      match turn {
        :suggested(cars, reason) => {
          <h2>
            if cars.any(car => car.driver.id == my_id) {
              "It's your turn to drive"
            } else if cars.size == 1 {
              "It's {cars[0].driver.name}'s turn to drive"
            } else {
              "{cars.size} cars are going"
            }
          </h2>
          <p>{words.why(reason)}</p>
          for car in cars key car.driver.id { <p>"{words.who_with_whom(car, day.waiting)}."</p> }
        }
        :too_few_seats(missing) => {
          <h2>{words.missing_seats(missing)}</h2>
          <p>{words.too_few_seats(day.waiting.size, missing)}</p>
        }
        :too_few_riders => {}
      }
      <a class="button" href="/days/{day.date}">
        if day.date == today { "Drove today? Record the trip" } else { "See who's in line" }
      </a>
    </div>
    if turn is :suggested([car], _) { <Car driver={car.driver} riders={day.waiting}/> }
  </div>
}

pub view NoTripYet() {
  <div class="next-trip">
    <div class="sign">
      <p class="when">"Next trip"</p>
      <h2>"Nothing is planned yet"</h2>
      <p>"Tick the days that you need a ride. Once two of you have, a driver is suggested."</p>
    </div>
  </div>
}
