// The most people that one vehicle takes, with its driver. That's a full-size passenger van.
pub const max_seats = 15

// The driver and one coworker take the other two seats.
pub const max_guests = max_seats - 2

// Balances are counted in whole points. This is the least number that 1 to 15 all divide, so a trip
// splits evenly however many are aboard, and the ledger never rounds.
pub const points_per_trip = 360_360
