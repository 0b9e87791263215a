// For chain.stet: why a series can be collapsed by halves.

part of renaming

proof fn halves_move_in_turn<S: Key + Copy + Owned>(series: [Renaming<S>], middle: Int) {
  require 0 <= middle <= series.size
  claim every path: AnyPath<S> {
    moved_in_turn(series, path.segments) == moved_in_turn(
      series[middle..],
      AnyPath { segments: moved_in_turn(series[..middle], path.segments) }.segments,
    )
  }

  if middle < series.size { halves_move_in_turn(series[..series.size - 1], middle) }
}
