// Why a composed table sends every path where its parts would.

part of renaming

// Each of the rules sends its own prefix where the two tables would.
spec fn follows_both<S: Key + Copy + Owned>(
  first: Renaming<S>,
  next: Renaming<S>,
  targets: Map<List<S>, List<S>>,
) -> Bool {
  every from, to in targets { to == next.moved(first.moved(from)) }
}

// A path that has no rule in the result follows its parent through both tables.
proof fn composes_on_path<S: Key + Copy + Owned>(
  first: Renaming<S>,
  next: Renaming<S>,
  targets: Map<List<S>, List<S>>,
  path: [S],
) {
  require follows_both(first, next, targets)
  require every from, _ in first.targets.entries { targets.has(from) }
  require every start: AnyPath<S> {
    if next.targets.entries.has(first.moved(start.segments)) { targets.has(start.segments) }
  }

  claim moved(targets, path) == next.moved(first.moved(path))

  if not path.is_empty() { composes_on_path(first, next, targets, parent(path)) }
}

proof fn halves_move_in_turn<S: Key + Copy + Owned>(series: [Renaming<S>], middle: Int) {
  require 0 <= middle <= series.size
  claim every path: AnyPath<S> {
    moved_in_turn(series, path.segments) == moved_in_turn(
      series[middle..],
      AnyPath { segments: moved_in_turn(series[..middle], path.segments) }.segments,
    )
  }

  if middle < series.size { halves_move_in_turn(series[..series.size - 1], middle) }
}
