// A map whose keys are paths, for finding the keys that a path starts with.
//
// It only hashes the prefixes that its index says could be keys. So a lookup doesn't slow down as
// keys are added, and a very long path isn't hashed once per segment.

import ./key_index { KeyIndex }

// With no more keys than this, it's cheaper to turn a path away by comparing it with each of them
// than by hashing its prefixes.
const few_keys = 2

pub type PrefixMap<S: Key + Copy + Owned, V: Owned> {
  pub readonly entries: Map<List<S>, V>,
  // This may still list keys that have been dropped.
  index: KeyIndex<S>,
  // How many keys have been added to the index since it was built.
  added: Size,
}
  claim every key, _ in @entries { @index.lists(key) }

pub fn PrefixMap.new(take entries: Map<List<S>, V>) -> PrefixMap<S, V> {
  claim identical(result.entries, old entries)

  index = KeyIndex.of(entries)
  PrefixMap { entries, index, added: 0 }
}

pub fn PrefixMap.into_entries(take self) -> Map<List<S>, V> {
  claim identical(result, old @entries)

  take @entries
}

pub fn PrefixMap.get(self, key: [S]) -> read V? {
  claim identical(result, @entries.get(key))

  if @index.has_size(key.size) { @entries.get(key) } else { none }
}

// Drops the entries whose keys are stale, and then adds the fresh ones.
pub fn PrefixMap.replace_where(
  edit self,
  is_stale: pure fn([S]) -> Bool,
  take fresh: Map<List<S>, V>,
) {
  claim every key: List<S> {
    identical(
      @entries.get(key),
      if (old fresh).has(key) {
        (old fresh).get(key)
      } else if is_stale(key) {
        none
      } else {
        (old @entries).get(key)
      },
    )
  }

  @entries.retain((key, _) => not is_stale(key))

  // Building the index again costs little once most keys are new, and clears out the dropped ones.
  is_worn = @added > @entries.size - fresh.size
  @added = if is_worn { 0 } else { @added + fresh.size }
  for (key, value) in take fresh.into_list() {
    invariant is_worn or every known, _ in @entries { @index.lists(known) }

    if not is_worn { @index.add(key) }
    @entries[key] = value
  }

  if is_worn { @index = KeyIndex.of(@entries) }
}

pub fn PrefixMap.remove_all(edit self, keys: Set<List<S>>) {
  claim every key: AnyPath<S> {
    identical(
      @entries.get(key.segments),
      if keys.has(key.segments) { none } else { (old @entries).get(key.segments) },
    )
  }

  for key in keys {
    invariant every other: AnyPath<S> {
      identical(
        @entries.get(other.segments),
        if keys.has(other.segments) and not _rest.has(other.segments) {
          none
        } else {
          (old @entries).get(other.segments)
        },
      )
    }

    _ = @entries.swap_remove(key)
  }
}

// Returns the size and the value of the longest key that the path starts with.
pub fn PrefixMap.longest_match(self, path: [S]) -> (Int, read V)? {
  claim match result {
    some((size, value)) =>
      is_longest_match(@entries, path, size) and identical(value, @entries[path[..size]])
    none => has_no_match(@entries, path)
  }

  if @entries.size <= few_keys and not @entries.any((key, _) => path.starts_with(key)) {
    return none
  }

  for size in reverse 0..@index.bound(path) + 1 {
    if @get(path[..size]) is some(value) { return (size, value) }
  }

  none
}

// Claims are written in terms of these definitions, which are never compiled.

// `every path: List<S>` would leave out the paths that are too long for memory, and a series could
// pass through one of those.
pub spec data AnyPath<S> { segments: List<S> }

pub inline spec fn parent<S: Exact>(path: [S]) -> [S] {
  require not path.is_empty()

  path[..path.size - 1]
}

// The path's first `size` segments are a key, and no more of them are.
pub spec fn is_longest_match<S: Key, V>(entries: Map<List<S>, V>, path: [S], size: Int) -> Bool {
  0 <= size <= path.size
    and entries.has(path[..size])
    and every longer in size + 1..=path.size { not entries.has(path[..longer]) }
}

pub spec fn has_no_match<S: Key, V>(entries: Map<List<S>, V>, path: [S]) -> Bool {
  every size in 0..=path.size { not entries.has(path[..size]) }
}
