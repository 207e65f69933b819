// The most people that one trip has, with its driver and its guests.
pub const max_aboard = 15

// The driver and one coworker are the other two.
pub const max_guests = max_aboard - 2

// The largest car that a member can have, with its driver's seat. That's a full-size passenger van.
pub const max_seats = 15

// Otherwise a full car could be suggested, and then not recorded.
expect max_seats <= max_aboard

// Balances are counted in whole points. This is the least number that 1 to 15 all divide, so a trip
// splits evenly however many are aboard, and the ledger never rounds.
pub const points_per_trip = 360_360
