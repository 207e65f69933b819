// Comparing people's names, and putting them in order.
import unicode
import extra/text_order
import ../share/naming { NameCell }

const braille_blank = "\u{2800}"  // It looks like a space, but Unicode calls it a symbol.

// A name without its extra spaces and invisible characters. Every list sorts by this. It isn't
// shown, since some scripts and emoji need those characters.
fn tidy(name: Str) -> Text {
  visible = unicode.split_where(name, is_invisible).join("").replace(braille_blank, " ")
  unicode.words(visible).join(" ")
}

fn is_invisible(c: Char) -> Bool {
  unicode.is_default_ignorable(c) or (unicode.category(c) is :control and not c.is_space())
}

// Names have the same key if they differ only in case, spacing or invisible characters.
pub fn key(name: Str) -> Text { unicode.name_key(tidy(name)) }

pub fn cell(take text: Text) -> NameCell { NameCell { sort_key: tidy(text), text } }

pub fn sort<T: Copy + Owned>(edit people: List<T>, name_of: fn(T) -> Text) {
  // Nobody is lost or repeated. That's slow to prove inside each caller.
  claim is_permutation(people, old people)

  // Each key is made once, and not at every comparison.
  var keyed = people.map(person => (text_order.sort_key(tidy(name_of(person))), person))
  spec unsorted = keyed
  prove identical(unsorted.map(pair => pair.1), people)
  keyed.sort_by(pair => pair.0[..])
  proof permutation_map(keyed, unsorted, pair => pair.1)
  people = keyed.map(pair => pair.1)
}

// As in "Bo and Cy", for a refusal.
pub fn joined(take people: List<Text>) -> Text {
  sort(edit people, name => name)
  people.join(" and ")
}
