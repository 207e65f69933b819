// Who was aboard one trip, and what it does to their balances. People go by their account ids.
import ../share/units { max_aboard, max_guests, points_per_trip }

pub type Passengers = Set<Text> where 1 <= it.size < max_aboard, "Tick from 1 to 14 passengers."

// How many guests each host has. A guest has no id, and a coworker who has none isn't listed.
pub type Guests = Map<Text, GuestCount>
pub type GuestCount = Int where 1 <= it <= max_guests

pub data Crew { driver: Text, passengers: Passengers, guests: Guests = Map() }
  where not passengers.has(driver), "The driver can't be a passenger too.",
    guests.all((host, _) => host == driver or passengers.has(host)), "A host has to be aboard.",
    passengers.size + guests.values().sum() < max_aboard, "At most 15 people can be aboard."

pub fn Crew.head_count(self) -> Int { @passengers.size + @guests.values().sum() + 1 }

pub fn Crew.guests_of(self, host: Str) -> Int { @guests.get(host) else 0 }

pub fn Crew.has(self, person: Str) -> Bool { person == @driver or @passengers.has(person) }

// The driver and the passengers, in the order of their ids.
pub fn Crew.coworkers(self) -> List<Text> {
  claim every person: Text { result.has(person) == @has(person) }

  ([@driver] + @passengers.keys()).sorted()
}

pub fn Crew.overlaps(self, other: Crew) -> Bool {
  claim result == (any person: Text { @has(person) and other.has(person) })

  other.has(@driver) or @passengers.any(person => other.has(person))
}

// What each person aboard owes, in points. A guest's share is charged to their host.
pub fn Crew.share(self) -> Int {
  // The shares are equal, and nothing is left over.
  claim result * (@passengers.size + @guests.values().sum() + 1) == points_per_trip

  points_per_trip / @head_count()
}

// What this trip adds to someone's balance, in points.
pub fn Crew.effect_on(self, person: Str) -> Int {
  spec for_guests = @share() * (@guests.get(person) else 0)
  claim if person == @driver { result == points_per_trip - @share() - for_guests }
  claim if @passengers.has(person) { result == -@share() - for_guests }

  // Driving always earns something, whoever the driver brings. A passenger never owes a whole trip,
  // nor more than half of one unless they bring a guest.
  claim if person == @driver { 0 < result < points_per_trip }
  claim if @passengers.has(person) { -points_per_trip < result < 0 }
  claim if @passengers.has(person) and not @guests.has(person) { -points_per_trip / 2 <= result }
  claim if person != @driver and not @passengers.has(person) { result == 0 }

  earned = if person == @driver { points_per_trip } else { 0 }
  owed = if @has(person) { @share() * (1 + @guests_of(person)) } else { 0 }
  earned - owed
}
