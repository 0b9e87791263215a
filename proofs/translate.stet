// For translate.stet: why `preimage` and `image_apart` give exactly the right paths, and what their
// cuts are.

part of renaming

spec fn is_cut<S: Key + Copy + Owned>(moves: Renaming<S>, set: Branches<S>, path: [S]) -> Bool {
  moves.targets.entries.has(path) or set.marks.entries.has(path)
}

spec fn as_paths<S: Key + Copy + Owned>(cuts: [Cut<S>]) -> [AnyPath<S>] {
  claim result.size == cuts.size and every i in 0..cuts.size { result[i].segments == cuts[i].path }

  cuts.map(cut => AnyPath { segments: cut.path })
}

// Each cut says truly whether the set has it, and its parent.
spec fn describe_set<S: Key + Copy + Owned>(cuts: [Cut<S>], set: Branches<S>) -> Bool {
  every cut in cuts {
    cut.is_in == set.contains(cut.path)
      and cut.is_parent_in == branches.parent_marked(set.marks.entries, cut.path)
  }
}

spec fn lists_cuts<S: Key + Copy + Owned>(
  moves: Renaming<S>,
  set: Branches<S>,
  cuts: [AnyPath<S>],
) -> Bool {
  cuts.all_distinct(cut => cut)
    and every path: AnyPath<S> { cuts.has(path) == is_cut(moves, set, path.segments) }
}

// The path is in the set, and ends up at `end`.
spec fn arrives<S: Key + Copy + Owned>(
  moves: Renaming<S>,
  set: Branches<S>,
  path: AnyPath<S>,
  end: [S],
) -> Bool {
  set.contains(path.segments) and moves.moved(path.segments) == end
}

// The path would arrive at `end` if it followed its parent.
spec fn would_arrive<S: Key + Copy + Owned>(
  moves: Renaming<S>,
  set: Branches<S>,
  path: AnyPath<S>,
  end: [S],
) -> Bool {
  branches.parent_marked(set.marks.entries, path.segments)
    and inherited(moves.targets.entries, path.segments) == end
}

// Each mark says whether its own path is allowed, and ends up in the set.
spec fn marks_what_arrives<S: Key + Copy + Owned>(
  moves: Renaming<S>,
  set: Branches<S>,
  allowed: Branches<S>,
  marks: Map<List<S>, Bool>,
) -> Bool {
  every root, is_in in marks {
    is_in == (allowed.contains(root) and set.contains(moves.moved(root)))
  }
}

// A path that has no mark in the preimage follows its parent, both in the table and in the sets.
proof fn pulls_back_path<S: Key + Copy + Owned>(
  moves: Renaming<S>,
  set: Branches<S>,
  allowed: Branches<S>,
  marks: Map<List<S>, Bool>,
  path: [S],
) {
  require marks_what_arrives(moves, set, allowed, marks)
  require every from, _ in moves.targets.entries { marks.has(from) }
  require every root, _ in allowed.marks.entries { marks.has(root) }
  require every start: AnyPath<S> {
    if allowed.contains(start.segments) and set.marks.entries.has(moves.moved(start.segments)) {
      marks.has(start.segments)
    }
  }

  claim branches.marked(marks, path) == (allowed.contains(path) and set.contains(moves.moved(path)))

  if not path.is_empty() { pulls_back_path(moves, set, allowed, marks, parent(path)) }
}

// The cut would have gone to `place`, if it had followed its parent in the set.
spec fn leaves_gap<S: Key + Copy + Owned>(
  moves: Renaming<S>,
  set: Branches<S>,
  cut: [S],
  place: [S],
) -> Bool {
  is_cut(moves, set, cut) and would_arrive(moves, set, AnyPath { segments: cut }, place)
}

// Each mark is a hole, at some cut's gap.
spec fn marks_gaps<S: Key + Copy + Owned>(
  moves: Renaming<S>,
  set: Branches<S>,
  marks: Map<List<S>, Bool>,
) -> Bool {
  every place, is_in in marks {
    not is_in and any cut: AnyPath<S> { leaves_gap(moves, set, cut.segments, place) }
  }
}

spec fn has_gap<S: Key + Copy + Owned>(
  moves: Renaming<S>,
  set: Branches<S>,
  marks: Map<List<S>, Bool>,
  cut: [S],
) -> Bool {
  not branches.parent_marked(set.marks.entries, cut)
    or marks.has(inherited(moves.targets.entries, cut))
}

// The marks are the gaps, apart from the places that have been marked as reached.
spec fn adds_pieces<S: Key + Copy + Owned>(
  moves: Renaming<S>,
  set: Branches<S>,
  gaps: Map<List<S>, Bool>,
  marks: Map<List<S>, Bool>,
) -> Bool {
  (every place, _ in gaps { marks.has(place) }) and every place, is_in in marks {
    if is_in { moves.reaches(set, place) } else { gaps.has(place) }
  }
}

spec fn has_piece<S: Key + Copy + Owned>(
  moves: Renaming<S>,
  set: Branches<S>,
  marks: Map<List<S>, Bool>,
  cut: [S],
) -> Bool {
  not set.contains(cut) or marks.get(moves.moved(cut)) == true
}

proof fn carries_to_place<S: Key + Copy + Owned>(
  moves: Renaming<S>,
  set: Branches<S>,
  gaps: Map<List<S>, Bool>,
  marks: Map<List<S>, Bool>,
  end: [S],
) {
  require moves.keeps_apart(set), marks_gaps(moves, set, gaps), adds_pieces(moves, set, gaps, marks)
  require every cut: AnyPath<S> {
    if is_cut(moves, set, cut.segments) {
      has_gap(moves, set, gaps, cut.segments) and has_piece(moves, set, marks, cut.segments)
    }
  }

  claim branches.marked(marks, end) == moves.reaches(set, end)

  if marks.get(end) == true { return }
  if marks.has(end) {
    prove every cut: AnyPath<S> {
      every start: AnyPath<S> {
        if leaves_gap(moves, set, cut.segments, end) { not arrives(moves, set, start, end) }
      }
    }

    return
  }

  // Any other place is reached just by the children of the paths that reach its parent.
  prove every start: AnyPath<S> {
    if arrives(moves, set, start, end) { not end.is_empty() and moves.reaches(set, parent(end)) }
  }

  last = end.last() else return
  carries_to_place(moves, set, gaps, marks, parent(end))
  prove every start: AnyPath<S> {
    if arrives(moves, set, start, parent(end)) { moves.reaches(set, end) }
  } by {
    child = AnyPath { segments: start.segments + [last] }
    prove arrives(moves, set, child, end)
  }
}
