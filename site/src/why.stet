// The reason for a suggestion, as the banner and the day both give it.
import ../../src/turn { Reason }

pub view Why(reason: Reason) {
  <p>{sentence(reason)}</p>
  if reason is :tied(_, true) { <p>"That's among the riders who have enough seats."</p> }
}

table sentence(reason: Reason) -> Str {
  :only_car                         => "Nobody else who's riding has enough seats."
  :furthest_behind                  => "Furthest behind of the riders who have enough seats."
  :tied(:drove_least_recently, _)   => "Tied for furthest behind, and drove least recently."
  :tied(:never_drove, _)            => "Tied with others who have never driven, and first by name."
  :tied(:last_drove_on_same_day, _) => "Tied with others who last drove on the same day, and first by name."
  :several_cars                     => "No car holds everyone. These are the fewest that do, with the furthest behind first."
}
