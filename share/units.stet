// The most people that one vehicle takes, with its driver. That's a full-size passenger van.
pub const max_seats = 15
