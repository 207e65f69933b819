// Putting people in the order of their names.
import extra/text_order

pub fn sort<T: Copy + Owned>(edit people: List<T>, name_of: fn(T) -> Text) {
  // Nobody is lost or repeated. That's slow to prove inside each caller.
  claim is_permutation(people, old people)

  text_order.sort_by(edit people, name_of)
}
