// A map whose keys are paths, for finding the keys that a path starts with.
//
// It knows how long its keys are, and only hashes the prefixes that have one of those lengths. So a
// lookup doesn't slow down as keys are added, and a very long path isn't hashed once per segment.

pub type PrefixMap<S: Key + Copy + Owned, V: Owned> {
  pub readonly entries: Map<List<S>, V>,
  key_sizes: Set<Int>,
}

pub fn PrefixMap.new(take entries: Map<List<S>, V>) -> PrefixMap<S, V> {
  var key_sizes = Set<Int>()
  for key, _ in entries { key_sizes.add(key.size) }
  PrefixMap { entries, key_sizes }
}

pub fn PrefixMap.get(self, key: [S]) -> read V? {
  if @key_sizes.has(key.size) { @entries.get(key) } else { none }
}

// Returns the size and the value of the longest key that the path starts with.
pub fn PrefixMap.longest_match(self, path: [S]) -> (Int, read V)? {
  for size in reverse 0..path.size + 1 {
    if @get(path[..size]) is some(value) { return (size, value) }
  }

  none
}
