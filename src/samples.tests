// Plain values that any test can use, with or without a server.
import time { Date }
import ./crew { Crew, Passengers }

pub fn february(day: Int) -> Date { Date.of(2027, 2, day) else panic("February has no such day") }
pub fn march(day: Int) -> Date { Date.of(2027, 3, day) else panic("March has no such day") }

pub fn crew_of(driver: Str, passengers: [Text]) -> Crew {
  Crew { driver, passengers: Passengers.of(Set.of(passengers)) else panic("they don't fit") }
}
