// For origins.stet: why undoing each rule that could lead to a path finds all of its origins.

part of renaming

// If `start` ends up at `path`, it's been found.
inline spec fn is_settled<S: Key + Copy + Owned>(
  moves: Renaming<S>,
  path: [S],
  start: [S],
  found: Set<List<S>>,
) -> Bool {
  moves.moved(start) != path or found.has(start)
}

// The set has each path that ends up at `end` without a rule of its own.
spec fn has_followers<S: Key + Copy + Owned>(
  moves: Renaming<S>,
  starts: Set<List<S>>,
  end: [S],
) -> Bool {
  every start: AnyPath<S> {
    if moves.moved(start.segments) == end and not moves.targets.entries.has(start.segments) {
      starts.has(start.segments)
    }
  }
}

// Each path of `above` has been tried, with the rest of `path` after it.
spec fn has_extended<S: Key + Copy + Owned>(
  moves: Renaming<S>,
  path: [S],
  known: Int,
  above: Set<List<S>>,
  found: Set<List<S>>,
) -> Bool {
  0 <= known <= path.size
    and every start in above { is_settled(moves, path, start + path[known..], found) }
}

// Each rule whose target is a prefix of `path`, with a size in `known..limit`, has been tried.
spec fn has_undone_rules<S: Key + Copy + Owned>(
  moves: Renaming<S>,
  path: [S],
  known: Int,
  limit: Int,
  found: Set<List<S>>,
) -> Bool {
  every from, to in moves.targets.entries {
    if known <= to.size < limit and to.is_prefix_of(path) {
      is_settled(moves, path, from + path[to.size..], found)
    }
  }
}

proof fn every_origin_is_a_candidate<S: Key + Copy + Owned>(
  moves: Renaming<S>,
  path: [S],
  known: Int,
  above: Set<List<S>>,
  start: [S],
  found: Set<List<S>>,
) {
  require has_extended(moves, path, known, above, found), has_followers(moves, above, path[..known])
  require has_undone_rules(moves, path, known, path.size + 1, found)
  claim is_settled(moves, path, start, found)

  if moves.moved(start) != path { return }

  // Either its rule has been undone, or it follows an ancestor that ends up at `path[..known]`.
  targets = moves.targets.entries
  size = longest_match_size(targets, start)
  ancestor_size = start.size - (path.size - known)
  if size < 0 {
    unmatched_paths_stay(targets, start[..known])
  } else {
    longest_rule_decides(targets, start, size)
    if ancestor_size > size {
      ancestor = start[..ancestor_size]
      longest_rule_decides(targets, ancestor, size)
    }
  }
}
