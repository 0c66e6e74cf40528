// Indexes a list by the positions of its items, so that what's found can be put back in order.

// `keys[at]` has the keys that the item at position `at` is filed under.
pub fn by_key<K: Key + Copy>(keys: [List<K>]) -> Map<K, List<Int>> {
  var index = Map<K, List<Int>>()
  for at, own in keys {
    for key in own { index.get_or_insert(key, []).push(at) }
  }

  index
}
