// Why a translated set has exactly the right paths.

part of renaming

spec fn is_cut<S: Key + Copy + Owned>(moves: Renaming<S>, set: Branches<S>, path: [S]) -> Bool {
  moves.targets.entries.has(path) or set.marks.entries.has(path)
}

// Each mark says whether its own path ends up in the set.
spec fn marks_what_arrives<S: Key + Copy + Owned>(
  moves: Renaming<S>,
  set: Branches<S>,
  marks: Map<List<S>, Bool>,
) -> Bool {
  every root, is_in in marks { is_in == set.contains(moves.moved(root)) }
}

// A path that has no mark in the preimage follows its parent, both in the table and in the set.
proof fn pulls_back_path<S: Key + Copy + Owned>(
  moves: Renaming<S>,
  set: Branches<S>,
  marks: Map<List<S>, Bool>,
  path: [S],
) {
  require marks_what_arrives(moves, set, marks)
  require every from, _ in moves.targets.entries { marks.has(from) }
  require every start: AnyPath<S> {
    if set.marks.entries.has(moves.moved(start.segments)) { marks.has(start.segments) }
  }

  claim branches.marked(marks, path) == set.contains(moves.moved(path))

  if not path.is_empty() { pulls_back_path(moves, set, marks, parent(path)) }
}
