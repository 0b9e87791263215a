// For branches.stet: why the longest mark decides a path, why a set has one reduced form and the
// paths that its lists describe, and why a part of it can be replaced.

part of branches

proof fn longest_mark_decides<S: Key>(marks: Map<List<S>, Bool>, path: [S], size: Int) {
  require is_longest_match(marks, path, size)
  claim marked(marks, path) == marks[path[..size]]
  decreases path.size

  if size < path.size { longest_mark_decides(marks, parent(path), size) }
}

// `kept` is `given`, without the marks that agree with their parents.
spec fn has_needed_marks<S: Key>(given: Map<List<S>, Bool>, kept: Map<List<S>, Bool>) -> Bool {
  (every root, is_in in kept {
    given.get(root) == is_in and is_in != parent_marked(given, root)
  }) and every root, is_in in given { kept.has(root) or is_in == parent_marked(given, root) }
}

proof fn dropping_implied_marks<S: Key>(given: Map<List<S>, Bool>, kept: Map<List<S>, Bool>) {
  require has_needed_marks(given, kept)
  claim every path: AnyPath<S> { marked(kept, path.segments) == marked(given, path.segments) }

  claim is_reduced(kept)
}

proof fn reduced_form_is_unique<S: Key>(one: Map<List<S>, Bool>, other: Map<List<S>, Bool>) {
  require is_reduced(one), is_reduced(other)
  claim (one == other) == every path: List<S> { marked(one, path) == marked(other, path) }

  if one == other {
    prove every path: List<S> { marked(one, path) == marked(other, path) } by {
      equal_marks_agree(one, other, path)
    }
  }
}

proof fn equal_marks_agree<S: Key>(one: Map<List<S>, Bool>, other: Map<List<S>, Bool>, path: [S]) {
  require one == other
  claim marked(one, path) == marked(other, path)

  if not path.is_empty() { equal_marks_agree(one, other, parent(path)) }
}

// Combining the two sets gives the path and its parent different answers.
spec fn changes_at<S: Key>(
  one: Map<List<S>, Bool>,
  other: Map<List<S>, Bool>,
  keeps: fn(Bool, Bool) -> Bool,
  path: [S],
) -> Bool {
  keeps(marked(one, path), marked(other, path))
    != keeps(parent_marked(one, path), parent_marked(other, path))
}

spec fn is_change<S: Key>(
  one: Map<List<S>, Bool>,
  other: Map<List<S>, Bool>,
  keeps: fn(Bool, Bool) -> Bool,
  path: [S],
  is_in: Bool,
) -> Bool {
  changes_at(one, other, keeps, path) and is_in == keeps(marked(one, path), marked(other, path))
}

proof fn combines_on_path<S: Key>(
  one: Map<List<S>, Bool>,
  other: Map<List<S>, Bool>,
  keeps: fn(Bool, Bool) -> Bool,
  marks: Map<List<S>, Bool>,
  path: [S],
) {
  require not keeps(false, false)
  require every root, is_in in marks { is_change(one, other, keeps, root, is_in) }
  require every root, _ in one { marks.has(root) or not changes_at(one, other, keeps, root) }
  require every root, _ in other { marks.has(root) or not changes_at(one, other, keeps, root) }
  claim marked(marks, path) == keeps(marked(one, path), marked(other, path))
  claim parent_marked(marks, path) == keeps(parent_marked(one, path), parent_marked(other, path))

  if not path.is_empty() { combines_on_path(one, other, keeps, marks, parent(path)) }
}

// Each listed root has a mark, and no other path does. A hole wins a tie.
spec fn holds_roots<S: Key>(
  marks: Map<List<S>, Bool>,
  included: [List<S>],
  excluded: [List<S>],
) -> Bool {
  (every root in included { marks.has(root) })
    and (every hole in excluded { marks.get(hole) == false })
    and every root, is_in in marks {
      if is_in { included.has(root) } else { excluded.has(root) }
    }
}

proof fn marks_select<S: Key>(
  marks: Map<List<S>, Bool>,
  included: [List<S>],
  excluded: [List<S>],
  path: [S],
) {
  require holds_roots(marks, included, excluded)
  claim marked(marks, path) == selects(included, excluded, path)

  if not path.is_empty() { marks_select(marks, included, excluded, parent(path)) }
}

// Each mark of a reduced set differs from its parent, so one of the two is in the set.
proof fn only_empty_set_has_no_marks<S: Key + Copy>(marks: Map<List<S>, Bool>) {
  require is_reduced(marks)
  claim marks.is_empty() == every path: AnyPath<S> { not marked(marks, path.segments) }

  if marks.keys().first() is some(root) {
    prove marked(marks, AnyPath { segments: root }.segments)
      or (not root.is_empty() and marked(marks, AnyPath { segments: parent(root) }.segments))
  }
}

// The roots of a set's branches and holes are its marks, so they select its paths.
internal proof fn roots_describe_set<S: Key + Copy + Owned>(
  set: Branches<S>,
  included: [List<S>],
  excluded: [List<S>],
) {
  require every root: AnyPath<S> {
    included.has(root.segments) == set.has_branch_at(root.segments)
  }

  require every root: AnyPath<S> {
    excluded.has(root.segments) == set.has_hole_at(root.segments)
  }

  claim every path: AnyPath<S> {
    selects(included, excluded, path.segments) == set.contains(path.segments)
  } by {
    marks_select(set.marks.entries, included, excluded, path.segments)
  }

  prove every root in included { set.has_branch_at(root) }
  prove every root in excluded { set.has_hole_at(root) }
}

// The mark that one of the area's roots needs, if any.
spec fn root_mark<S: Key>(
  outside: Map<List<S>, Bool>,
  inside: Map<List<S>, Bool>,
  root: [S],
) -> Bool? {
  if marked(inside, root) == parent_marked(outside, root) { none } else { marked(inside, root) }
}

// The marks are the old ones outside the area, and the new ones below its roots.
spec fn is_patched<S: Key + Copy + Owned>(
  before: Map<List<S>, Bool>,
  area: Branches<S>,
  inside: Branches<S>,
  after: Map<List<S>, Bool>,
) -> Bool {
  is_reduced(before) and area.has_no_holes() and area.covers(inside) and every key: AnyPath<S> {
    after.get(key.segments)
      == if not area.contains(key.segments) {
        before.get(key.segments)
      } else if area.marks.entries.has(key.segments) {
        root_mark(before, inside.marks.entries, key.segments)
      } else {
        inside.marks.entries.get(key.segments)
      }
  }
}

proof fn patch_has_path<S: Key + Copy + Owned>(
  before: Map<List<S>, Bool>,
  area: Branches<S>,
  inside: Branches<S>,
  after: Map<List<S>, Bool>,
  path: [S],
) {
  require is_patched(before, area, inside, after)
  claim marked(after, path)
    == if area.contains(path) { inside.contains(path) } else { marked(before, path) }
  claim after.get(path) != parent_marked(after, path)

  if not path.is_empty() { patch_has_path(before, area, inside, after, parent(path)) }
}

proof fn patch_is_exact<S: Key + Copy + Owned>(
  before: Map<List<S>, Bool>,
  area: Branches<S>,
  inside: Branches<S>,
  after: Map<List<S>, Bool>,
) {
  require is_patched(before, area, inside, after)
  claim every path: AnyPath<S> {
    marked(after, path.segments)
      == if area.contains(path.segments) {
        inside.contains(path.segments)
      } else {
        marked(before, path.segments)
      }
  } by {
    patch_has_path(before, area, inside, after, path.segments)
  }

  claim is_reduced(after)
}
