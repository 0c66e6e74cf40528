// Indexes a list by the positions of its items, so that what's found can be put back in order.

// `keys[at]` has the keys that the item at position `at` is filed under.
pub fn by_key<K: Key + Copy>(keys: [List<K>]) -> Map<K, List<Int>> {
  claim every key, group in result {
    every at in group { 0 <= at < keys.size and keys[at].has(key) }
  }

  claim every at, own in keys {
    every key in own { result.get(key) is some(group) and group.has(at) }
  }

  var index = Map<K, List<Int>>()
  for at, own in keys {
    for key in own { index.get_or_insert(key, []).push(at) }
  }

  index
}

// Returns each position once, in the order of the list.
pub fn in_order(found: [Int]) -> List<Int> {
  claim every at in result { found.has(at) }
  claim every at in found { result.has(at) }

  Set.of(found).keys().sorted()
}
