// For `image` in translate.stet: why the count that it keeps for a place is the number of the set's
// paths that end up there.

part of renaming

spec fn change_at<S: Key + Copy + Owned>(
  moves: Renaming<S>,
  set: Branches<S>,
  cuts: [AnyPath<S>],
  end: [S],
) -> Int {
  cuts.count(cut => arrives(moves, set, cut, end))
    - cuts.count(cut => would_arrive(moves, set, cut, end))
}

spec fn has_changes<S: Key + Copy + Owned>(
  moves: Renaming<S>,
  set: Branches<S>,
  cuts: [AnyPath<S>],
  changes: Map<List<S>, Int>,
) -> Bool {
  every end: AnyPath<S> {
    (changes.get(end.segments) else 0) == change_at(moves, set, cuts, end.segments)
  }
}

spec fn total_of<S: Key>(changes: Map<List<S>, Int>, path: [S]) -> Int {
  (changes.get(path) else 0) + if path.is_empty() { 0 } else { total_of(changes, parent(path)) }
}

proof fn marks_follow_totals<S: Key>(
  changes: Map<List<S>, Int>,
  marks: Map<List<S>, Bool>,
  path: [S],
) {
  require every place, is_in in marks { is_in == (total_of(changes, place) > 0) }
  require every place, _ in changes { marks.has(place) }
  claim branches.marked(marks, path) == (total_of(changes, path) > 0)

  if not path.is_empty() { marks_follow_totals(changes, marks, parent(path)) }
}

// Lists the paths that arrive at `end`. Each is a cut, or else follows a parent that arrives at
// the parent of `end`.
spec fn arrivals<S: Key + Copy + Owned>(
  moves: Renaming<S>,
  set: Branches<S>,
  cuts: [AnyPath<S>],
  end: [S],
) -> [AnyPath<S>] {
  landed = cuts.filter(cut => arrives(moves, set, cut, end))
  last = end.last() else return landed
  landed + children(arrivals(moves, set, cuts, parent(end)), last)
    .filter(child => not is_cut(moves, set, child.segments))
}

// Adds one segment to each path.
spec fn children<S: Key>(paths: [AnyPath<S>], last: S) -> [AnyPath<S>] {
  claim result.size == paths.size
  claim every i in 0..paths.size {
    result[i].segments == paths[i].segments + [last]
      and parent(result[i].segments) == paths[i].segments
  }

  claim if paths.all_distinct(path => path) { result.all_distinct(path => path) }

  paths.map(path => AnyPath { segments: path.segments + [last] })
}

proof fn arrivals_arrive<S: Key + Copy + Owned>(
  moves: Renaming<S>,
  set: Branches<S>,
  cuts: [AnyPath<S>],
  end: [S],
) {
  claim every path in arrivals(moves, set, cuts, end) { arrives(moves, set, path, end) }

  if end.last() is some(last) {
    arrivals_arrive(moves, set, cuts, parent(end))
    prove every child in children(arrivals(moves, set, cuts, parent(end)), last) {
      would_arrive(moves, set, child, end)
    }
  }
}

proof fn arrivals_are_complete<S: Key + Copy + Owned>(
  moves: Renaming<S>,
  set: Branches<S>,
  cuts: [AnyPath<S>],
  path: AnyPath<S>,
  end: [S],
) {
  require lists_cuts(moves, set, cuts), arrives(moves, set, path, end)
  claim arrivals(moves, set, cuts, end).has(path)
  decreases end.size

  if not is_cut(moves, set, path.segments) {
    arrivals_are_complete(
      moves,
      set,
      cuts,
      AnyPath { segments: parent(path.segments) },
      parent(end),
    )
    last = end[end.size - 1]
    prove children(arrivals(moves, set, cuts, parent(end)), last).has(path)
  }
}

proof fn arrivals_are_distinct<S: Key + Copy + Owned>(
  moves: Renaming<S>,
  set: Branches<S>,
  cuts: [AnyPath<S>],
  end: [S],
) {
  require lists_cuts(moves, set, cuts)
  claim arrivals(moves, set, cuts, end).all_distinct(path => path)

  if not end.is_empty() { arrivals_are_distinct(moves, set, cuts, parent(end)) }
}

proof fn arrivals_show_reach<S: Key + Copy + Owned>(
  moves: Renaming<S>,
  set: Branches<S>,
  cuts: [AnyPath<S>],
  end: [S],
) {
  require lists_cuts(moves, set, cuts)
  claim (arrivals(moves, set, cuts, end).size > 0) == moves.reaches(set, end)

  arrivals_arrive(moves, set, cuts, end)
  if arrivals(moves, set, cuts, end).first() is some(path) {
    prove arrives(moves, set, path, end)
  } else {
    prove every start: AnyPath<S> { not arrives(moves, set, start, end) } by {
      arrivals_are_complete(moves, set, cuts, start, end)
    }
  }
}

// The children that stop following their parents to `end` are the cuts that would have arrived.
proof fn holes_match_cuts<S: Key + Copy + Owned>(
  moves: Renaming<S>,
  set: Branches<S>,
  cuts: [AnyPath<S>],
  end: [S],
) {
  require lists_cuts(moves, set, cuts), not end.is_empty()

  spec below = children(arrivals(moves, set, cuts, parent(end)), end[end.size - 1])
  claim below.count(child => is_cut(moves, set, child.segments))
    == cuts.count(cut => would_arrive(moves, set, cut, end))

  stopped = below.filter(child => is_cut(moves, set, child.segments))
  holes = cuts.filter(cut => would_arrive(moves, set, cut, end))
  arrivals_arrive(moves, set, cuts, parent(end))
  arrivals_are_distinct(moves, set, cuts, parent(end))
  prove every child in stopped { holes.has(child) }
  prove every cut in holes { stopped.has(cut) } by {
    arrivals_are_complete(moves, set, cuts, AnyPath { segments: parent(cut.segments) }, parent(end))
    prove below.has(cut)
  }

  pigeonhole(stopped, path => path, holes)
  pigeonhole(holes, path => path, stopped)
}

proof fn total_counts_arrivals<S: Key + Copy + Owned>(
  moves: Renaming<S>,
  set: Branches<S>,
  cuts: [AnyPath<S>],
  changes: Map<List<S>, Int>,
  end: [S],
) {
  require lists_cuts(moves, set, cuts), has_changes(moves, set, cuts, changes)
  claim total_of(changes, end) == arrivals(moves, set, cuts, end).size

  prove (changes.get(AnyPath { segments: end }.segments) else 0) == change_at(moves, set, cuts, end)

  if not end.is_empty() {
    total_counts_arrivals(moves, set, cuts, changes, parent(end))
    holes_match_cuts(moves, set, cuts, end)
  }
}

// No place is covered by more pieces than a list can hold, so adding up its changes can't overflow.
spec fn has_small_totals<S: Key>(changes: Map<List<S>, Int>) -> Bool {
  every end: AnyPath<S> { 0 <= total_of(changes, end.segments) <= Size.max_items() }
}

proof fn totals_fit<S: Key + Copy + Owned>(
  moves: Renaming<S>,
  set: Branches<S>,
  cuts: [AnyPath<S>],
  changes: Map<List<S>, Int>,
) {
  require lists_cuts(moves, set, cuts), has_changes(moves, set, cuts, changes)
  require cuts.size <= Size.max_items()
  claim has_small_totals(changes)

  prove every end: AnyPath<S> { 0 <= total_of(changes, end.segments) <= cuts.size } by {
    total_counts_arrivals(moves, set, cuts, changes, end.segments)
    each_piece_arrives_once(moves, set, cuts, end.segments)
  }
}

// Each arrival belongs to a different piece, which lands no deeper than `end`.
proof fn each_piece_arrives_once<S: Key + Copy + Owned>(
  moves: Renaming<S>,
  set: Branches<S>,
  cuts: [AnyPath<S>],
  end: [S],
) {
  claim arrivals(moves, set, cuts, end).size
    <= cuts.count(cut => moves.moved(cut.segments).size <= end.size)

  if not end.is_empty() {
    each_piece_arrives_once(moves, set, cuts, parent(end))
    prove cuts.count(cut => arrives(moves, set, cut, end))
        + cuts.count(cut => moves.moved(cut.segments).size <= parent(end).size)
      <= cuts.count(cut => moves.moved(cut.segments).size <= end.size)
  }
}
