// Translates sets of branches through a table, in both directions.

part of renaming

// Returns the old paths that end up in the set.
pub fn Renaming.preimage(self, set: Branches<S>) -> Branches<S> {
  claim every path: AnyPath<S> {
    result.contains(path.segments) == set.contains(@moved(path.segments))
  }

  // A path can only differ from its parent at one of our rules, or by landing on one of the marks.
  var marks = Map<List<S>, Bool>()
  for from, to in @targets.entries {
    invariant marks_what_arrives(self, set, marks)
    invariant every key, _ in @targets.entries { _rest.has(key) or marks.has(key) }

    marks[from] = set.has(to)
  }

  for root, is_in in set.marks.entries {
    invariant marks_what_arrives(self, set, marks)
    invariant every key, _ in @targets.entries { marks.has(key) }
    invariant every start: AnyPath<S> {
      if set.marks.entries.has(@moved(start.segments)) {
        _rest.has(@moved(start.segments)) or marks.has(start.segments)
      }
    }

    spec before = marks
    origins = @origins(root)
    for origin in origins {
      invariant marks_what_arrives(self, set, marks)
      invariant every key, _ in before { marks.has(key) }
      invariant every key in origins { _rest.has(key) or marks.has(key) }

      prove @moved(AnyPath { segments: origin }.segments) == root
      marks[origin] = is_in
    }
  }

  prove every path: AnyPath<S> {
    branches.marked(marks, path.segments) == set.contains(@moved(path.segments))
  } by {
    pulls_back_path(self, set, marks, path.segments)
  }

  branches.from_marks(marks)
}

// Returns the places where the set's paths end up.
pub fn Renaming.image(self, set: Branches<S>) -> Branches<S> {
  // Pieces may land on each other, so one's hole may be filled by another. Counting those that
  // cover each place settles that without comparing every pair of pieces.
  var changes = Map<List<S>, Int>()
  for cut in @cuts(set) {
    // One piece starts here, and the piece above has a hole where this branch would have gone.
    if set.has(cut) { changes.get_or_insert(@apply(cut), 0) += 1 }
    if set.has_parent_of(cut) {
      changes.get_or_insert(inherited_destination(@targets, cut), 0) -= 1
    }
  }

  cover = PrefixMap.new(changes)
  var marks = Map<List<S>, Bool>()
  for place, _ in cover.entries { marks[place] = total_along(cover, place) > 0 }
  branches.from_marks(marks)
}

// Returns the paths that have a rule or a mark. They cut the set into pieces that each move whole.
fn Renaming.cuts(self, set: Branches<S>) -> Set<List<S>> {
  claim every path: AnyPath<S> {
    result.has(path.segments) == is_cut(self, set, path.segments)
  }

  var found = Set.of(@targets.entries.keys())
  found.extend(set.marks.entries.keys())
  found
}

// Adds up the changes at all of a path's prefixes.
fn total_along<S: Key + Copy + Owned>(changes: PrefixMap<S, Int>, path: [S]) -> Int {
  var total = 0
  for size in 0..path.size + 1 {
    if changes.get(path[..size]) is some(change) { total += change }
  }

  total
}
