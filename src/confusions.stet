// Works out which characters make one domain pass for another.
import ./skeleton { shape, skeleton }

// The lookalike has `used` where the trusted domain has `genuine`. One is empty if the other is
// invisible or an accent.
pub data Confusion { used: Text, genuine: Text }

// Returns each confusion once, in the order of its first appearance.
pub fn between(lookalike: [Char], trusted: [Char]) -> List<Confusion> {
  require skeleton(lookalike) == skeleton(trusted)

  var found = Set<Confusion>(), left = lookalike, right = trusted
  while not (left.is_empty() and right.is_empty()) {
    (left_size, right_size) = first_pieces(left, right)
    used = Text.from_chars(left[..left_size])
    genuine = Text.from_chars(right[..right_size])
    if used != genuine { _ = found.add(Confusion { used, genuine }) }
    left = left[left_size..]
    right = right[right_size..]
  }

  found.keys()
}

// Returns how many characters at the start of each side stand for each other. The two sides have
// the same skeleton, and aren't both empty.
fn first_pieces(left: [Char], right: [Char]) -> (Int, Int) {
  if left.first() == right.first() { return (1, 1) }
  if left.first() is some(c) and shape(c).is_empty() { return (1, 0) }
  if right.first() is some(c) and shape(c).is_empty() { return (0, 1) }

  // `lead` is how much more of the skeleton the left piece covers than the right one.
  var left_size = 1, right_size = 0, lead: Int = shape(left[0]).size
  while lead != 0 {
    if lead > 0 {
      lead -= shape(right[right_size]).size
      right_size += 1
    } else {
      lead += shape(left[left_size]).size
      left_size += 1
    }
  }

  (left_size, right_size)
}
