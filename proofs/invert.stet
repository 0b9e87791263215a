// For invert.stet: why a table that passes both checks for a collision is undone by its inverse.

part of renaming

// The piece that starts at `end` doesn't land on a path of the piece around it.
spec fn lands_alone<S: Key + Copy + Owned>(
  moves: Renaming<S>,
  used: Branches<S>,
  back: Map<List<S>, List<S>>,
  end: [S],
) -> Bool {
  other = inherited(back, end)
  other == moved(back, end) or not used.contains(other) or moves.moved(other) != end
}

// A path that isn't a cut follows its parent there, and then back.
proof fn takes_path_back<S: Key + Copy + Owned>(
  moves: Renaming<S>,
  used: Branches<S>,
  back: Map<List<S>, List<S>>,
  path: [S],
) {
  require used.contains(path)
  require every cut: AnyPath<S> {
    if is_cut(moves, used, cut.segments) and used.contains(cut.segments) {
      back.get(moves.moved(cut.segments)) == cut.segments
    }
  }

  require every end, _ in back { lands_alone(moves, used, back, end) }
  claim moved(back, moves.moved(path)) == path

  if not is_cut(moves, used, AnyPath { segments: path }.segments) {
    takes_path_back(moves, used, back, parent(path))
  }
}
