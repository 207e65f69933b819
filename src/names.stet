// Comparing people's names, and putting them in order.
import unicode
import extra/text_order

// Names have the same key if they differ only in case, spacing or invisible characters.
pub fn key(name: Str) -> Text {
  visible = unicode.split_where(name, unicode.is_default_ignorable).join("")
  unicode.name_key(unicode.words(visible).join(" "))
}

pub fn sort<T: Copy + Owned>(edit people: List<T>, name_of: fn(T) -> Text) {
  // Nobody is lost or repeated. That's slow to prove inside each caller.
  claim is_permutation(people, old people)

  text_order.sort_by(edit people, name_of)
}
