// Why a set has exactly the paths that its lists of branches and holes describe.

part of branches

// Each listed root has a mark, and no other path does. A hole wins a tie.
spec fn holds_roots<S: Key>(
  marks: Map<List<S>, Bool>,
  included: [List<S>],
  excluded: [List<S>],
) -> Bool {
  (every root in included { marks.has(root) })
    and (every hole in excluded { marks.get(hole) == false })
    and every root, is_in in marks {
      if is_in { included.has(root) } else { excluded.has(root) }
    }
}

proof fn marks_select<S: Key>(
  marks: Map<List<S>, Bool>,
  included: [List<S>],
  excluded: [List<S>],
  path: [S],
) {
  require holds_roots(marks, included, excluded)
  claim marked(marks, path) == selects(included, excluded, path)

  if not path.is_empty() { marks_select(marks, included, excluded, parent(path)) }
}
