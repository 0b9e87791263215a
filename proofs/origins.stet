// Why undoing each rule that could lead to a path finds all of its origins.

part of renaming

// If `start` ends up at `path`, it's been found.
inline spec fn is_settled<S: Key + Copy + Owned>(
  moves: Renaming<S>,
  path: [S],
  start: [S],
  found: Set<List<S>>,
) -> Bool {
  moves.moved(start) != path or found.has(start)
}

// Each rule whose target is a prefix of `path`, and is shorter than `limit`, has been tried.
spec fn has_undone_rules<S: Key + Copy + Owned>(
  moves: Renaming<S>,
  path: [S],
  limit: Int,
  found: Set<List<S>>,
) -> Bool {
  every from, to in moves.targets.entries {
    if to.size < limit and to.is_prefix_of(path) {
      is_settled(moves, path, from + path[to.size..], found)
    }
  }
}

proof fn every_origin_is_a_candidate<S: Key + Copy + Owned>(
  moves: Renaming<S>,
  path: [S],
  start: [S],
  found: Set<List<S>>,
) {
  require is_settled(moves, path, path, found), has_undone_rules(moves, path, path.size + 1, found)
  claim is_settled(moves, path, start, found)

  targets = moves.targets.entries
  size = longest_match_size(targets, start)
  if size < 0 {
    unmatched_paths_stay(targets, start)
  } else if moves.moved(start) == path {
    longest_rule_decides(targets, start, size)
  }
}

// This is -1 if no key matches.
spec fn longest_match_size<S: Key, V>(entries: Map<List<S>, V>, path: [S]) -> Int {
  claim if result < 0 {
    has_no_match(entries, path)
  } else {
    is_longest_match(entries, path, result)
  }

  if entries.has(path) { return path.size }
  if path.is_empty() { -1 } else { longest_match_size(entries, parent(path)) }
}
