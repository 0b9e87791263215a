// Translates sets of branches through a table, in both directions.

part of renaming

// Returns the old paths that end up in the set.
pub fn Renaming.preimage(self, set: Branches<S>) -> Branches<S> {
  claim every path: AnyPath<S> {
    result.contains(path.segments) == set.contains(@moved(path.segments))
  }

  // A path can only differ from its parent at one of our rules, or by landing on one of the marks.
  var marks = Map<List<S>, Bool>()
  for from, to in @targets.entries {
    invariant marks_what_arrives(self, set, marks)
    invariant every key, _ in @targets.entries { _rest.has(key) or marks.has(key) }

    marks[from] = set.has(to)
  }

  var holes = @holes()
  for root, is_in in set.marks.entries {
    invariant @knows(holes)
    invariant marks_what_arrives(self, set, marks)
    invariant every key, _ in @targets.entries { marks.has(key) }
    invariant every start: AnyPath<S> {
      if set.marks.entries.has(@moved(start.segments)) {
        _rest.has(@moved(start.segments)) or marks.has(start.segments)
      }
    }

    spec before = marks
    origins = @origins_past(edit holes, root)
    for origin in origins {
      invariant marks_what_arrives(self, set, marks)
      invariant every key, _ in before { marks.has(key) }
      invariant every key in origins { _rest.has(key) or marks.has(key) }

      prove @moved(AnyPath { segments: origin }.segments) == root
      marks[origin] = is_in
    }
  }

  prove every path: AnyPath<S> {
    branches.marked(marks, path.segments) == set.contains(@moved(path.segments))
  } by {
    pulls_back_path(self, set, marks, path.segments)
  }

  branches.from_marks(marks)
}

// Returns the places where the set's paths end up.
pub fn Renaming.image(self, set: Branches<S>) -> Branches<S> {
  claim every end: AnyPath<S> { result.contains(end.segments) == @reaches(set, end.segments) }

  // Pieces may land on each other, so one's hole may be filled by another. Counting those that
  // cover each place settles that without comparing every pair of pieces.
  cuts = @cuts(set).into_list()
  changes = @changes_in_cover(set, cuts)
  spec listed = as_paths(cuts)
  prove lists_cuts(self, set, listed) by { set_lists_cuts(self, set, cuts) }
  proof totals_fit(self, set, listed, changes.entries)

  var marks = Map<List<S>, Bool>()
  for place, _ in changes.entries { marks[place] = total_along(changes, place) > 0 }

  prove every end: AnyPath<S> {
    branches.marked(marks, end.segments) == @reaches(set, end.segments)
  } by {
    marks_follow_totals(changes.entries, marks, end.segments)
    total_counts_arrivals(self, set, listed, changes.entries, end.segments)
    arrivals_show_reach(self, set, listed, end.segments)
  }

  branches.from_marks(marks)
}

// Returns how many more pieces cover each place than cover its parent.
fn Renaming.changes_in_cover(self, set: Branches<S>, cuts: [List<S>]) -> PrefixMap<S, Int> {
  claim has_changes(self, set, as_paths(cuts), result.entries)

  var changes = Map<List<S>, Int>()
  for at, cut in cuts {
    invariant has_changes(self, set, as_paths(cuts)[..at], changes)

    // One piece starts here, and the piece above has a hole where this branch would have gone.
    if set.has(cut) { changes.get_or_insert(@apply(cut), 0) += 1 }
    if set.has_parent_of(cut) {
      changes.get_or_insert(inherited_destination(@targets, cut), 0) -= 1
    }
  }

  PrefixMap.new(changes)
}

// Returns the paths that have a rule or a mark. They cut the set into pieces that each move whole.
fn Renaming.cuts(self, set: Branches<S>) -> Set<List<S>> {
  claim every path: AnyPath<S> {
    result.has(path.segments) == is_cut(self, set, path.segments)
  }

  var found = Set.of(@targets.entries.keys())
  found.extend(set.marks.entries.keys())
  found
}

// Adds up the changes at all of a path's prefixes.
fn total_along<S: Key + Copy + Owned>(changes: PrefixMap<S, Int>, path: [S]) -> Int {
  proved require has_small_totals(changes.entries)
  claim result == total_of(changes.entries, path)

  var total = 0
  for size in 0..path.size + 1 {
    invariant total == if size == 0 { 0 } else { total_of(changes.entries, path[..size - 1]) }

    prove 0
      <= total_of(changes.entries, AnyPath { segments: path[..size] }.segments)
      <= Size.max_items()
    if changes.get(path[..size]) is some(change) { total += change }
  }

  total
}

// This table sends some path of the set to `end`.
pub spec fn Renaming.reaches(self, set: Branches<S>, end: [S]) -> Bool {
  any start: AnyPath<S> {
    set.contains(start.segments) and @moved(start.segments) == end
  }
}
