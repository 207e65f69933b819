// Who was aboard one trip, and what it does to their balances. People go by their account ids.
import ../share/units { max_seats, points_per_trip }

pub type Passengers = Set<Text> where 1 <= it.size < max_seats, "Tick from 1 to 14 passengers."

pub data Crew { driver: Text, passengers: Passengers }
  where not passengers.has(driver), "The driver can't be a passenger too."

pub fn Crew.head_count(self) -> Int { @passengers.size + 1 }

pub fn Crew.has(self, person: Str) -> Bool { person == @driver or @passengers.has(person) }

pub fn Crew.overlaps(self, other: Crew) -> Bool {
  claim result == (any person: Text { @has(person) and other.has(person) })

  other.has(@driver) or @passengers.any(person => other.has(person))
}

// What each person aboard owes, in points.
pub fn Crew.share(self) -> Int {
  // The shares are equal, and nothing is left over.
  claim result * (@passengers.size + 1) == points_per_trip

  points_per_trip / @head_count()
}

// What this trip adds to someone's balance, in points.
pub fn Crew.effect_on(self, person: Str) -> Int {
  claim if person == @driver { result == points_per_trip - @share() }
  claim if @passengers.has(person) { result == -@share() }

  // Driving always earns something, and a passenger never owes more than half of a trip.
  claim if person == @driver { 0 < result < points_per_trip }
  claim if @passengers.has(person) { -points_per_trip / 2 <= result < 0 }
  claim if person != @driver and not @passengers.has(person) { result == 0 }

  earned = if person == @driver { points_per_trip } else { 0 }
  owed = if @has(person) { @share() } else { 0 }
  earned - owed
}
