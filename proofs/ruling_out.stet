// Why a step keeps to its area, and why the paths that a move doesn't rule out never meet.

part of renaming

// The area has every rule's prefix and target, and no holes. No path enters it or leaves it, and
// the others stay where they are.
spec fn Renaming.stays_in(self, area: Branches<S>) -> Bool {
  area.has_no_holes()
    and (every from, to in @targets.entries { area.contains(from) and area.contains(to) })
    and every path: AnyPath<S> {
      if area.contains(path.segments) {
        area.contains(@moved(path.segments))
      } else {
        @moved(path.segments) == path.segments
      }
    }
}

proof fn stays_on_path<S: Key + Copy + Owned>(
  moves: Renaming<S>,
  marks: Map<List<S>, Bool>,
  path: [S],
) {
  require every _, is_in in marks { is_in }
  require every from, to in moves.targets.entries { marks.has(from) and marks.has(to) }
  claim moves.moved(path) == path
    or (branches.marked(marks, path) and branches.marked(marks, moves.moved(path)))

  if not path.is_empty() { stays_on_path(moves, marks, parent(path)) }
}

proof fn area_is_closed<S: Key + Copy + Owned>(
  moves: Renaming<S>,
  marks: Map<List<S>, Bool>,
  area: Branches<S>,
) {
  require every _, is_in in marks { is_in }
  require every from, to in moves.targets.entries { marks.has(from) and marks.has(to) }
  require every path: AnyPath<S> {
    area.contains(path.segments) == branches.marked(marks, path.segments)
  }

  claim moves.stays_in(area)

  prove every path: AnyPath<S> {
    moves.moved(path.segments) == path.segments
      or (area.contains(path.segments) and area.contains(moves.moved(path.segments)))
  } by {
    stays_on_path(moves, marks, path.segments)
    end = AnyPath { segments: moves.moved(path.segments) }
    prove area.contains(end.segments) == branches.marked(marks, end.segments)
  }
}

proof fn area_has_branch<S: Key + Copy + Owned>(area: Branches<S>, root: [S], path: [S]) {
  require area.has_no_holes(), area.contains(root), root.is_prefix_of(path)
  claim area.contains(path)
  decreases path.size

  if root.size < path.size { area_has_branch(area, root, parent(path)) }
}

proof fn only_rules_out_in_area<S: Key + Copy + Owned>(
  moves: Renaming<S>,
  area: Branches<S>,
  path: [S],
) {
  require moves.stays_in(area), not area.contains(path)
  claim not moves.rules_out(path)

  prove every _, to in moves.targets.entries { not to.is_prefix_of(path) } by {
    if to.is_prefix_of(path) { area_has_branch(area, to, path) }
  }
}

spec fn are_reversed<S: Key>(targets: Map<List<S>, List<S>>, back: Map<List<S>, List<S>>) -> Bool {
  (every from, to in targets { back.get(to) == from })
    and every to, from in back { targets.get(from) == to }
}

proof fn marks_what_is_ruled_out<S: Key + Copy + Owned>(
  moves: Renaming<S>,
  back: Map<List<S>, List<S>>,
  marks: Map<List<S>, Bool>,
  path: [S],
) {
  require are_reversed(moves.targets.entries, back)
  require every key, is_ruled_out in marks {
    is_ruled_out == (moved(back, moves.moved(key)) != key)
  }

  require every from, to in moves.targets.entries {
    marks.has(from) and marks.has(inherited(back, to))
  }

  claim branches.marked(marks, path) == (moved(back, moves.moved(path)) != path)

  if not path.is_empty() { marks_what_is_ruled_out(moves, back, marks, parent(path)) }
}

// A path is ruled out exactly if the reversed rules don't take it back.
proof fn ruled_out_unless_taken_back<S: Key + Copy + Owned>(
  moves: Renaming<S>,
  back: Map<List<S>, List<S>>,
  path: [S],
) {
  require are_reversed(moves.targets.entries, back)
  claim moves.rules_out(path) == (moved(back, moves.moved(path)) != path)

  (targets, end) = (moves.targets.entries, moves.moved(path))
  (carried, owned) = (longest_match_size(targets, path), longest_match_size(back, end))
  if carried < 0 {
    unmatched_paths_stay(targets, path)
  } else {
    longest_rule_decides(targets, path, carried)
    prove end[..targets[path[..carried]].size] == targets[path[..carried]]
    prove owned >= targets[path[..carried]].size
  }

  if owned < 0 {
    prove every _, to in targets { not to.is_prefix_of(end) }
    return
  }

  owner = back[end[..owned]]

  // The reversed rules go by the longest target too.
  prove moves.is_longest_target(end[..owned], end)
  prove moves.rules_out(path) == not moves.carries(owner, path)
}

// As a move, the table rules out at least one of any two paths that meet.
spec fn Renaming.spares_no_pair(self) -> Bool {
  every one: AnyPath<S> {
    every other: AnyPath<S> {
      if @moved(one.segments) == @moved(other.segments) and one.segments != other.segments {
        @rules_out(one.segments) or @rules_out(other.segments)
      }
    }
  }
}

spec fn Renaming.spares_prefixes(self) -> Bool {
  every from, _ in @targets.entries { not @rules_out(from) }
}

proof fn spared_paths_never_meet<S: Key + Copy + Owned>(
  moves: Renaming<S>,
  back: Map<List<S>, List<S>>,
) {
  require are_reversed(moves.targets.entries, back)
  claim moves.spares_no_pair() and moves.spares_prefixes()

  prove every from, _ in moves.targets.entries { not moves.rules_out(from) } by {
    ruled_out_unless_taken_back(moves, back, from)
  }
}
