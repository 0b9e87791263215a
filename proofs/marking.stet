// Why the longest mark decides a path, and why a set has only one reduced form.

part of branches

proof fn longest_mark_decides<S: Key>(marks: Map<List<S>, Bool>, path: [S], size: Int) {
  require is_longest_match(marks, path, size)
  claim marked(marks, path) == marks[path[..size]]
  decreases path.size

  if size < path.size { longest_mark_decides(marks, parent(path), size) }
}

// `kept` is `given`, without the marks that agree with their parents.
spec fn has_needed_marks<S: Key>(given: Map<List<S>, Bool>, kept: Map<List<S>, Bool>) -> Bool {
  (every root, is_in in kept {
    given.get(root) == is_in and is_in != parent_marked(given, root)
  }) and every root, is_in in given { kept.has(root) or is_in == parent_marked(given, root) }
}

proof fn dropping_implied_marks<S: Key>(given: Map<List<S>, Bool>, kept: Map<List<S>, Bool>) {
  require has_needed_marks(given, kept)
  claim every path: AnyPath<S> { marked(kept, path.segments) == marked(given, path.segments) }

  claim is_reduced(kept)
}

proof fn reduced_form_is_unique<S: Key>(one: Map<List<S>, Bool>, other: Map<List<S>, Bool>) {
  require is_reduced(one), is_reduced(other)
  claim (one == other) == every path: List<S> { marked(one, path) == marked(other, path) }

  if one == other {
    prove every path: List<S> { marked(one, path) == marked(other, path) } by {
      equal_marks_agree(one, other, path)
    }
  }
}

proof fn equal_marks_agree<S: Key>(one: Map<List<S>, Bool>, other: Map<List<S>, Bool>, path: [S]) {
  require one == other
  claim marked(one, path) == marked(other, path)

  if not path.is_empty() { equal_marks_agree(one, other, parent(path)) }
}

// Combining the two sets gives the path and its parent different answers.
spec fn changes_at<S: Key>(
  one: Map<List<S>, Bool>,
  other: Map<List<S>, Bool>,
  keeps: fn(Bool, Bool) -> Bool,
  path: [S],
) -> Bool {
  keeps(marked(one, path), marked(other, path))
    != keeps(parent_marked(one, path), parent_marked(other, path))
}

spec fn is_change<S: Key>(
  one: Map<List<S>, Bool>,
  other: Map<List<S>, Bool>,
  keeps: fn(Bool, Bool) -> Bool,
  path: [S],
  is_in: Bool,
) -> Bool {
  changes_at(one, other, keeps, path) and is_in == keeps(marked(one, path), marked(other, path))
}

proof fn combines_on_path<S: Key>(
  one: Map<List<S>, Bool>,
  other: Map<List<S>, Bool>,
  keeps: fn(Bool, Bool) -> Bool,
  marks: Map<List<S>, Bool>,
  path: [S],
) {
  require not keeps(false, false)
  require every root, is_in in marks { is_change(one, other, keeps, root, is_in) }
  require every root, _ in one { marks.has(root) or not changes_at(one, other, keeps, root) }
  require every root, _ in other { marks.has(root) or not changes_at(one, other, keeps, root) }
  claim marked(marks, path) == keeps(marked(one, path), marked(other, path))
  claim parent_marked(marks, path) == keeps(parent_marked(one, path), parent_marked(other, path))

  if not path.is_empty() { combines_on_path(one, other, keeps, marks, parent(path)) }
}
