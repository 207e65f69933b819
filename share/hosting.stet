// How a host is shown with their guests, as in "Cy and 1 guest".
pub fn with_guests(name: Str, guests: Int) -> Text {
  if guests == 0 { name } else { "{name} and {counted(guests)}" }
}

pub fn counted(guests: Int) -> Text {
  if guests == 1 { "1 guest" } else { "{guests} guests" }
}
