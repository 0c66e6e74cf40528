// Works out which characters make one domain pass for another.
import ./skeleton { shape, skeleton }

// The lookalike has `used` where the trusted domain has `genuine`. One is empty if the other is
// invisible or an accent.
pub data Confusion { used: Text, genuine: Text }

// Returns each confusion once, in the order of its first appearance.
pub fn between(lookalike: [Char], trusted: [Char]) -> List<Confusion> {
  require skeleton(lookalike) == skeleton(trusted)

  var found = Set<Confusion>(), left = lookalike, right = trusted
  while not (left.is_empty() and right.is_empty()) {
    invariant shapes(left) == shapes(right)  // So neither side runs out inside a piece.
    decreases left.size + right.size

    (left_size, right_size) = first_pieces(left, right)
    used = Text.from_chars(left[..left_size])
    genuine = Text.from_chars(right[..right_size])
    if used != genuine { _ = found.add(Confusion { used, genuine }) }
    left = left[left_size..]
    right = right[right_size..]
  }

  found.keys()
}

spec fn shapes(chars: [Char]) -> [Char] { chars.flat_map(c => shape(c)) }

proof fn shapes_split(chars: [Char], at: Int) {
  require 0 <= at <= chars.size
  claim shapes(chars) == shapes(chars[..at]) + shapes(chars[at..])
}

// Returns how many characters at the start of each side stand for each other.
fn first_pieces(left: [Char], right: [Char]) -> (Int, Int) {
  proved require shapes(left) == shapes(right) and not (left.is_empty() and right.is_empty())
  claim 0 <= result.0 <= left.size and 0 <= result.1 <= right.size and result.0 + result.1 > 0
  claim shapes(left[result.0..]) == shapes(right[result.1..])

  // Equal skeletons that are cut at the same place leave equal rests.
  proof if not left.is_empty() { shapes_split(left, 1) }
  proof if not right.is_empty() { shapes_split(right, 1) }
  if left.first() == right.first() { return (1, 1) }
  if left.first() is some(c) and shape(c).is_empty() { return (1, 0) }
  if right.first() is some(c) and shape(c).is_empty() { return (0, 1) }

  // `lead` is how much more of the skeleton the left piece covers than the right one.
  var left_size = 1, right_size = 0, lead: Int = shape(left[0]).size
  while lead != 0 {
    invariant lead == shapes(left[..left_size]).size - shapes(right[..right_size]).size
    decreases left.size + right.size - left_size - right_size

    if lead > 0 {
      lead -= shape(right[right_size]).size
      right_size += 1
    } else {
      lead += shape(left[left_size]).size
      left_size += 1
    }
  }

  proof shapes_split(left, left_size)
  proof shapes_split(right, right_size)  // `lead` is 0, so both cuts are at the same place.
  (left_size, right_size)
}
