// Collapses a series of tables into one.
//
// Adding one table at a time would rebuild all the earlier rules at each step, so it's faster to
// collapse each half first. But a later half doesn't know which places the earlier one has emptied,
// and can need exponentially many rules for paths that never arrive. So halves are only collapsed
// on their own while they stay small.

part of renaming

// Collapses a series of tables, oldest first, into one. An empty series moves nothing.
pub fn Renaming.chain(series: [Renaming<S>]) -> Renaming<S> {
  claim every path: AnyPath<S> {
    result.moved(path.segments) == moved_in_turn(series, path.segments)
  }

  claim terminates

  Renaming<S>.identity().then_each(series)
}

// Returns the table that acts as this one followed by the series.
fn Renaming.then_each(self, series: [Renaming<S>]) -> Renaming<S> {
  claim every path: AnyPath<S> {
    result.moved(path.segments) == moved_in_turn(series, @moved(path.segments))
  }

  claim terminates

  // With this much room, a try that fails costs about as much as the work that's needed anyway.
  var spare: Size = @rule_count() + series.size
  if collapse_within(series, edit spare) is some(rest) { return @then(rest) }

  // Going through one half and then the other is the same as going through the whole series.
  middle = series.size / 2
  proof halves_move_in_turn(series, middle)

  // allow(deep-input): each call halves the series, so it goes at most 48 levels deep.
  @then_each(series[..middle]).then_each(series[middle..])
}

// Collapses a series by halves. Where two tables make more rules than they had between them, the
// extra ones come out of `spare`, and this gives up if that runs out.
fn collapse_within<S: Key + Copy + Owned>(series: [Renaming<S>], edit spare: Size) -> Renaming<S>? {
  claim if series.size <= 1 { result is not none }
  claim if result is some(whole) {
    every path: AnyPath<S> {
      whole.moved(path.segments) == moved_in_turn(series, path.segments)
    }
  }

  claim terminates

  if series.is_empty() { return Renaming.identity() }
  if series.size == 1 { return series[0] }

  middle = series.size / 2
  proof halves_move_in_turn(series, middle)

  // allow(deep-input): each call halves the series, so it goes at most 48 levels deep.
  first = try collapse_within(series[..middle], edit spare)
  next = try collapse_within(series[middle..], edit spare)
  given = first.rule_count() + next.rule_count()
  both = try first.then_within(next, given + spare)
  spare = try Size.of(spare - max(both.rule_count() - given, 0))
  both
}
