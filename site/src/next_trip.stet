// The banner that says whose turn it is next. A rider's own car comes first.
import locale
import time { Date }
import ../../share/suggestion { Carload, Rider, Turn }
import ../../src/plan { Day }
import ./car { Car }
import ./words

pub view NextTrip(day: Day, today: Date, my_id: Str) {
  <div class="next-trip">
    :coming(turn, _) = day.status else return
    my_car = car_with(turn, my_id)
    is_on_a_trip = day.trips.any(trip => trip.roster.came.has(my_id))
    <div class="sign">
      <p class="when">
        "Next trip · "
        if day.date == today { "Today" } else { {words.day_name(day.date)} }
      </p>
      match turn {
        :suggested(cars, reason) => {
          if my_car is some(car) {
            <MyCar car={car} waiting={day.waiting} my_id={my_id}/>
          } else if cars.size == 1 {
            <h2>"It's {cars[0].driver.name.shown()}'s turn to drive"</h2>
            <p>"Picking up {words.passenger_list(cars[0], day.waiting)}."</p>
          } else {
            <h2>"{cars.size} cars are going"</h2>
          }
          if cars.size > 1 {
            <p>"The drivers are {locale.list(cars.map(it => it.driver.name.shown()))}."</p>
          }
          for sentence in words.why(reason) { <p>{sentence}</p> }
        }
        :too_few_seats(missing) => {
          <h2>{words.missing_seats(missing)}</h2>
          <p>{words.too_few_seats(day.waiting.size, missing)}</p>
        }
        :too_few_riders => {}
      }
      <a class="button" href="/days/{day.date}">
        if day.date == today and not is_on_a_trip {
          "Drove today? Record the trip"
        } else {
          "See who's in line"
        }
      </a>
    </div>
    if my_car is some(car) {
      <Car car={car} waiting={day.waiting}/>
    } else if turn is :suggested([only], _) {
      <Car car={only} waiting={day.waiting}/>
    }
  </div>
}

fn car_with(turn: Turn, id: Str) -> Carload? {
  turn.cars().first_where(car => car.driver.id == id or car.passengers.any(rider => rider.id == id))
}

view MyCar(car: Carload, waiting: List<Rider>, my_id: Str) {
  live passengers = words.passenger_list(car, waiting)

  if car.driver.id != my_id {
    <h2>"You go with {car.driver.name.shown()}"</h2>
    <p>"It's {car.driver.name.shown()}'s turn to drive, picking up {@passengers}."</p>
  } else if car.passengers.is_empty() {
    <h2>"You're driving alone"</h2>
    <p>"That isn't a trip, so there's nothing to record."</p>
  } else {
    <h2>"You pick up {@passengers}"</h2>
    <p>"It's your turn to drive."</p>
  }
}

pub view NoTripYet() {
  <div class="next-trip">
    <div class="sign">
      <p class="when">"Next trip"</p>
      <h2>"Nothing is planned yet"</h2>
      <p>"Tick the days that you need a ride. Once two of you have, a driver is suggested."</p>
    </div>
  </div>
}
