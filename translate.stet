// Translates sets of branches through a table, in both directions.

part of renaming

// Returns the old paths that end up in the set.
pub fn Renaming.preimage(self, set: Branches<S>) -> Branches<S> {
  claim every path: AnyPath<S> {
    result.contains(path.segments) == set.contains(@moved(path.segments))
  }

  everything = Branches<S>.everything()
  @preimage_within(set, everything, everything)
}

// Returns the paths of `allowed` that end up in the set. They all end up in `area`, so only the
// set's marks there are looked at.
fn Renaming.preimage_within(
  self,
  set: Branches<S>,
  area: Branches<S>,
  allowed: Branches<S>,
) -> Branches<S> {
  proved require @sends_into(allowed, area)
  claim every path: AnyPath<S> {
    result.contains(path.segments)
      == (allowed.contains(path.segments) and set.contains(@moved(path.segments)))
  }

  // A path can only differ from its parent at a cut, or by landing on one of the set's marks.
  var marks = Map<List<S>, Bool>()
  for from, to in @targets.entries {
    invariant marks_what_arrives(self, set, allowed, marks)
    invariant every key, _ in @targets.entries { _rest.has(key) or marks.has(key) }

    marks[from] = allowed.has(from) and set.has(to)
  }

  for root, is_in in allowed.marks.entries {
    invariant marks_what_arrives(self, set, allowed, marks)
    invariant every key, _ in @targets.entries { marks.has(key) }
    invariant every key, _ in allowed.marks.entries { _rest.has(key) or marks.has(key) }

    marks[root] = is_in and set.has(@apply(root))
  }

  @pull_back(set.marks.entries, edit marks, :only(allowed, area))
  prove every path: AnyPath<S> {
    branches.marked(marks, path.segments)
      == (allowed.contains(path.segments) and set.contains(@moved(path.segments)))
  } by {
    pulls_back_path(self, set, allowed, marks, path.segments)
  }

  branches.from_marks(marks)
}

// Returns the places where the set's paths end up.
pub fn Renaming.image(self, set: Branches<S>) -> Branches<S> {
  claim every end: AnyPath<S> { result.contains(end.segments) == @reaches(set, end.segments) }

  // Pieces may land on each other, so one's hole may be filled by another. Counting those that
  // cover each place settles that without comparing every pair of pieces.
  cuts = @cuts(set)
  changes = @changes_in_cover(set, cuts)
  spec listed = as_paths(cuts)
  proof totals_fit(self, set, listed, changes.entries)

  var marks = Map<List<S>, Bool>()
  for place, _ in changes.entries { marks[place] = total_along(changes, place) > 0 }

  prove every end: AnyPath<S> {
    branches.marked(marks, end.segments) == @reaches(set, end.segments)
  } by {
    marks_follow_totals(changes.entries, marks, end.segments)
    total_counts_arrivals(self, set, listed, changes.entries, end.segments)
    arrivals_show_reach(self, set, listed, end.segments)
  }

  branches.from_marks(marks)
}

// Does what `image` does, for a set whose paths never meet. That needs no counting.
fn Renaming.image_apart(self, set: Branches<S>) -> Branches<S> {
  proved require @keeps_apart(set)
  claim every end: AnyPath<S> { result.contains(end.segments) == @reaches(set, end.segments) }

  // A piece has a hole where each cut would have gone, unless another piece starts there.
  cuts = @cuts(set)
  var marks = Map<List<S>, Bool>()
  for at, cut in cuts {
    invariant marks_gaps(self, set, marks)
    invariant every i in 0..at { has_gap(self, set, marks, cuts[i].path) }

    if cut.is_parent_in { marks.put(inherited_destination(@targets, cut.path), false) }
  }

  spec gaps = marks
  for at, cut in cuts {
    invariant adds_pieces(self, set, gaps, marks)
    invariant every i in 0..at { has_piece(self, set, marks, cuts[i].path) }

    if cut.is_in { marks.put(@apply(cut.path), true) }
  }

  prove every end: AnyPath<S> {
    branches.marked(marks, end.segments) == @reaches(set, end.segments)
  } by {
    carries_to_place(self, set, gaps, marks, end.segments)
  }

  branches.from_marks(marks)
}

// Returns how many more pieces cover each place than cover its parent.
fn Renaming.changes_in_cover(self, set: Branches<S>, cuts: [Cut<S>]) -> PrefixMap<S, Int> {
  proved require describe_set(cuts, set)
  claim has_changes(self, set, as_paths(cuts), result.entries)

  var changes = Map<List<S>, Int>()
  for at, cut in cuts {
    invariant has_changes(self, set, as_paths(cuts)[..at], changes)

    // One piece starts here, and the piece above has a hole where this branch would have gone.
    if cut.is_in { changes.get_or_insert(@apply(cut.path), 0) += 1 }
    if cut.is_parent_in {
      changes.get_or_insert(inherited_destination(@targets, cut.path), 0) -= 1
    }
  }

  PrefixMap.new(changes)
}

// A path that has a rule or a mark. Those cut a set into pieces that each move whole.
data Cut<S: Key + Copy + Owned> { path: [S], is_in: Bool, is_parent_in: Bool }

// Returns each of the set's cuts once.
fn Renaming.cuts(self, set: Branches<S>) -> List<Cut<S>> {
  claim lists_cuts(self, set, as_paths(result)) and describe_set(result, set)

  var cuts = List<Cut<S>>()
  for from, _ in @targets.entries {
    invariant describe_set(cuts, set) and as_paths(cuts).all_distinct(cut => cut)
    invariant every path: AnyPath<S> {
      as_paths(cuts).has(path)
        == (@targets.entries.has(path.segments) and not _rest.has(path.segments))
    }

    (is_in, is_parent_in) = set.has_with_parent(from)
    cuts.push(Cut { path: from, is_in, is_parent_in })
  }

  for root, is_in in set.marks.entries {
    invariant describe_set(cuts, set) and as_paths(cuts).all_distinct(cut => cut)
    invariant every path: AnyPath<S> {
      as_paths(cuts).has(path)
        == (@targets.entries.has(path.segments)
          or (set.marks.entries.has(path.segments) and not _rest.has(path.segments)))
    }

    if @targets.get(root) is none {
      cuts.push(Cut { path: root, is_in, is_parent_in: not is_in })
    }
  }

  cuts
}

// Adds up the changes at all of a path's prefixes.
fn total_along<S: Key + Copy + Owned>(changes: PrefixMap<S, Int>, path: [S]) -> Int {
  proved require has_small_totals(changes.entries)
  claim result == total_of(changes.entries, path)

  // The prefixes between the path and the nearest place above it needn't be hashed.
  above = if path.is_empty() { none } else { changes.longest_match(path[..path.size - 1]) }
  nearest = if above is some((size, _)) { size } else { -1 }
  var total = 0
  for size in 0..path.size + 1 {
    invariant total == if size == 0 { 0 } else { total_of(changes.entries, path[..size - 1]) }

    prove 0
      <= total_of(changes.entries, AnyPath { segments: path[..size] }.segments)
      <= Size.max_items()
    if nearest < size < path.size { continue }
    if changes.get(path[..size]) is some(change) { total += change }
  }

  total
}

// This table sends some path of the set to `end`.
pub spec fn Renaming.reaches(self, set: Branches<S>, end: [S]) -> Bool {
  any start: AnyPath<S> {
    set.contains(start.segments) and @moved(start.segments) == end
  }
}

spec fn Renaming.sends_into(self, set: Branches<S>, area: Branches<S>) -> Bool {
  every path: AnyPath<S> {
    if set.contains(path.segments) { area.contains(@moved(path.segments)) }
  }
}

// No two of the set's paths end up in the same place.
spec fn Renaming.keeps_apart(self, set: Branches<S>) -> Bool {
  every one: AnyPath<S> {
    every other: AnyPath<S> {
      if set.contains(one.segments) and set.contains(other.segments) {
        one.segments == other.segments or @moved(one.segments) != @moved(other.segments)
      }
    }
  }
}
