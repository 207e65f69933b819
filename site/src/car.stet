// A car seen from above, with its riders in their seats.
import avatar { Avatar }
import ../../share/suggestion { Carload, Rider }
import ./words

pub view Car(car: Carload, waiting: List<Rider>) {
  live seated = [car.driver] + words.passengers_by_name(car, waiting)

  <div class="road">
    <div class="car light" role="img" aria-label="{@seated.size} of {car.driver.seats} seats taken">
      for i, bench in benches(car.driver.seats) key i {
        <div class="bench">
          for seat in bench {
            if @seated.get(seat) is some(rider) {
              <Avatar
                name={rider.name.bare}
                class={if seat == 0 { "seat at-wheel" } else { "seat" }}
              />
            } else {
              <span class="seat free"></span>
            }
          }
        </div>
      }
    </div>
  </div>
}

// Numbers the seats, with two in front and up to three in each row behind.
fn benches(seats: Int) -> List<List<Int>> {
  var rows: List<List<Int>> = [[0, 1]]
  for first in 2..seats by 3 {
    rows.push(List.filled_by(min(3, seats - first), i => first + i))
  }

  rows
}
