// Someone's name, as the server sends it to the page. Whoever draws one picks which form they need.

// `bare` is just as it was typed, which suits an avatar.
pub data Name { bare: Text, has_left: Bool = false }

// As in "Cy" or "Cy (has left)", since a newcomer may then have the same name.
pub fn Name.shown(self) -> Text {
  if @has_left { "{@bare} (has left)" } else { @bare }
}
