// How someone who has left is named, since a newcomer may then have the same name.
const note = " (has left)"

pub fn with_note(name: Str) -> Text { "{name}{note}" }

// An avatar takes its initials and its color from the name alone.
pub fn without_note(name: Str) -> Str { name.strip_suffix(note) else name }
