// Points are shown as trips, to two decimals.
import ../../share/units { points_per_trip }

// As in "+0.67" or "−0.33". An amount that rounds to nothing keeps its sign, since it still counts.
pub fn in_trips(points: Int) -> Text {
  hundredths = (points.abs() * 100 + points_per_trip / 2) / points_per_trip
  sign = if points > 0 { "+" } else if points < 0 { "−" } else { "" }
  "{sign}{hundredths / 100}.{(hundredths % 100).zero_pad(2)}"
}

expect in_trips(0) == "0.00" and in_trips(-1) == "−0.00"
expect in_trips(240_240) == "+0.67" and in_trips(-120_120) == "−0.33"
expect in_trips(45_045) == "+0.13" and in_trips(-45_045) == "−0.13"
expect in_trips(378_378) == "+1.05"

pub view Amount(points: Int) {
  <span class="amount" class.ahead={points > 0} class.behind={points < 0}>{in_trips(points)}</span>
}
