// Why a set has exactly the paths that its lists of branches and holes describe.

part of branches

// Each listed root has a mark, and no other path does. A hole wins a tie.
spec fn holds_roots<S: Key>(
  marks: Map<List<S>, Bool>,
  included: [List<S>],
  excluded: [List<S>],
) -> Bool {
  (every root in included { marks.has(root) })
    and (every hole in excluded { marks.get(hole) == false })
    and every root, is_in in marks {
      if is_in { included.has(root) } else { excluded.has(root) }
    }
}

proof fn marks_select<S: Key>(
  marks: Map<List<S>, Bool>,
  included: [List<S>],
  excluded: [List<S>],
  path: [S],
) {
  require holds_roots(marks, included, excluded)
  claim marked(marks, path) == selects(included, excluded, path)

  if not path.is_empty() { marks_select(marks, included, excluded, parent(path)) }
}

// Each mark of a reduced set differs from its parent, so one of the two is in the set.
proof fn only_empty_set_has_no_marks<S: Key + Copy>(marks: Map<List<S>, Bool>) {
  require is_reduced(marks)
  claim marks.is_empty() == every path: AnyPath<S> { not marked(marks, path.segments) }

  if marks.keys().first() is some(root) {
    prove marked(marks, AnyPath { segments: root }.segments)
      or (not root.is_empty() and marked(marks, AnyPath { segments: parent(root) }.segments))
  }
}

// The roots of a set's branches and holes are its marks, so they select its paths.
internal proof fn roots_describe_set<S: Key + Copy + Owned>(
  set: Branches<S>,
  included: [List<S>],
  excluded: [List<S>],
) {
  require every root: AnyPath<S> {
    included.has(root.segments) == set.has_branch_at(root.segments)
  }

  require every root: AnyPath<S> {
    excluded.has(root.segments) == set.has_hole_at(root.segments)
  }

  claim every path: AnyPath<S> {
    selects(included, excluded, path.segments) == set.contains(path.segments)
  } by {
    marks_select(set.marks.entries, included, excluded, path.segments)
  }

  prove every root in included { set.has_branch_at(root) }
  prove every root in excluded { set.has_hole_at(root) }
}
