// The two shapes in which the server sends a name to the page.

// Whoever draws this picks a form. `bare` is just as it was typed, which suits an avatar.
pub data Name { bare: Text, has_left: Bool = false }

// As in "Cy" or "Cy (has left)", since a newcomer may then have the same name.
pub fn Name.shown(self) -> Text {
  if @has_left { "{@bare} (has left)" } else { @bare }
}

// A name in a table that the page sorts. `sort_key` is `text` without what can't be seen.
pub data NameCell { text: Text, sort_key: Text }
