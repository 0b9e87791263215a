// For moves.stet: why a move is refused for an unused branch just when it should be, what it rules
// out, and why the paths that it doesn't rule out never meet.

part of renaming

spec fn has_none_below<S: Key + Copy + Owned>(set: Branches<S>, prefix: [S]) -> Bool {
  every path: AnyPath<S> {
    not (prefix.is_prefix_of(path.segments) and set.contains(path.segments))
  }
}

// `above` has each rule's prefix that `root` starts with, and that's shorter than `limit`.
spec fn Renaming.lists_rules_above(self, above: Set<List<S>>, root: [S], limit: Int) -> Bool {
  limit <= root.size and every size in 0..limit {
    not @targets.entries.has(root[..size]) or above.has(root[..size])
  }
}

spec fn Renaming.lists_rules_above_roots(self, above: Set<List<S>>, set: Branches<S>) -> Bool {
  every root: AnyPath<S> {
    if set.has_branch_at(root.segments) {
      @lists_rules_above(above, root.segments, root.segments.size)
    }
  }
}

// Going up from one of the set's paths leads to the prefix, or to a root below it.
proof fn climbing_to_a_root<S: Key + Copy + Owned>(
  moves: Renaming<S>,
  set: Branches<S>,
  above: Set<List<S>>,
  prefix: [S],
  path: [S],
) {
  require moves.lists_rules_above_roots(above, set), moves.targets.entries.has(prefix)
  require prefix.is_prefix_of(path), set.contains(path)
  claim set.contains(prefix) or above.has(prefix)
  decreases path.size

  if path.size == prefix.size { return }
  if not set.has_branch_at(AnyPath { segments: path }.segments) {
    climbing_to_a_root(moves, set, above, prefix, parent(path))
  }
}

proof fn finding_a_root<S: Key + Copy + Owned>(
  moves: Renaming<S>,
  set: Branches<S>,
  above: Set<List<S>>,
  prefix: [S],
) {
  require moves.lists_rules_above_roots(above, set), moves.targets.entries.has(prefix)
  claim set.contains(prefix) != has_none_below(set, prefix) or above.has(prefix)

  prove every path: AnyPath<S> {
    if prefix.is_prefix_of(path.segments) and set.contains(path.segments) {
      set.contains(prefix) or above.has(prefix)
    }
  } by {
    climbing_to_a_root(moves, set, above, prefix, path.segments)
  }
}

proof fn only_rules_out_in_area<S: Key + Copy + Owned>(
  moves: Renaming<S>,
  area: Branches<S>,
  path: [S],
) {
  require moves.stays_in(area), not area.contains(path)
  claim not moves.rules_out(path)

  prove every _, to in moves.targets.entries { not to.is_prefix_of(path) } by {
    if to.is_prefix_of(path) { area_has_branch(area, to, path) }
  }
}

spec fn are_reversed<S: Key>(targets: Map<List<S>, List<S>>, back: Map<List<S>, List<S>>) -> Bool {
  (every from, to in targets { back.get(to) == from })
    and every to, from in back { targets.get(from) == to }
}

proof fn marks_what_is_ruled_out<S: Key + Copy + Owned>(
  moves: Renaming<S>,
  back: Map<List<S>, List<S>>,
  marks: Map<List<S>, Bool>,
  path: [S],
) {
  require are_reversed(moves.targets.entries, back)
  require every key, is_ruled_out in marks {
    is_ruled_out == (moved(back, moves.moved(key)) != key)
  }

  require every from, to in moves.targets.entries {
    marks.has(from) and marks.has(inherited(back, to))
  }

  claim branches.marked(marks, path) == (moved(back, moves.moved(path)) != path)

  if not path.is_empty() { marks_what_is_ruled_out(moves, back, marks, parent(path)) }
}

// A path is ruled out exactly if the reversed rules don't take it back.
proof fn ruled_out_unless_taken_back<S: Key + Copy + Owned>(
  moves: Renaming<S>,
  back: Map<List<S>, List<S>>,
  path: [S],
) {
  require are_reversed(moves.targets.entries, back)
  claim moves.rules_out(path) == (moved(back, moves.moved(path)) != path)

  (targets, end) = (moves.targets.entries, moves.moved(path))
  (carried, owned) = (longest_match_size(targets, path), longest_match_size(back, end))
  if carried < 0 {
    unmatched_paths_stay(targets, path)
  } else {
    longest_rule_decides(targets, path, carried)
    prove end[..targets[path[..carried]].size] == targets[path[..carried]]
    prove owned >= targets[path[..carried]].size
  }

  if owned < 0 {
    prove every _, to in targets { not to.is_prefix_of(end) }
    return
  }

  owner = back[end[..owned]]

  // The reversed rules go by the longest target too.
  prove moves.is_longest_target(end[..owned], end)
  prove moves.rules_out(path) == not moves.carries(owner, path)
}

// As a move, the table rules out at least one of any two paths that meet.
spec fn Renaming.spares_no_pair(self) -> Bool {
  every one: AnyPath<S> {
    every other: AnyPath<S> {
      if @moved(one.segments) == @moved(other.segments) and one.segments != other.segments {
        @rules_out(one.segments) or @rules_out(other.segments)
      }
    }
  }
}

spec fn Renaming.spares_prefixes(self) -> Bool {
  every from, _ in @targets.entries { not @rules_out(from) }
}

proof fn spared_paths_never_meet<S: Key + Copy + Owned>(
  moves: Renaming<S>,
  back: Map<List<S>, List<S>>,
) {
  require are_reversed(moves.targets.entries, back)
  claim moves.spares_no_pair() and moves.spares_prefixes()

  prove every from, _ in moves.targets.entries { not moves.rules_out(from) } by {
    ruled_out_unless_taken_back(moves, back, from)
  }
}

proof fn ruled_out_with_parent<S: Key + Copy + Owned>(moves: Renaming<S>, path: [S]) {
  require not path.is_empty(), not moves.targets.entries.has(path), moves.rules_out(parent(path))
  claim moves.rules_out(path)

  // Either it lands on a target, whose rule can't have carried it, or it has its parent's owner.
  (targets, end) = (moves.targets.entries, moves.moved(path))
  if any _, to in targets { to == end } {
    prove every from, to in targets {
      if to == end { not moves.carries(from, path) }
    } by {
      if moves.carries(from, path) { longest_rule_decides(targets, path, from.size) }
    }
  }
}
