// Builds the table that undoes another, or finds two paths that show why there's none.

part of renaming

// Two different paths both end up at `destination`, so no table can take both of them back.
pub data Collision<S: Key + Copy + Owned> { first: List<S>, second: List<S>, destination: List<S> }

Collision<S: Shown> is Shown {
  fn text(self) -> Text { "{@first} and {@second} both end up at {@destination}" }
}

// Returns a table that takes every path back to where it was, or fails if two paths would meet.
//
// A path that no rule matches counts too, so `a -> b` alone is refused: `b` was already there. If
// you know that it wasn't, use `inverse_within`.
pub fn Renaming.inverse(self) -> Renaming<S> fails Collision<S> {
  @inverse_within(Branches.everything())
}

// Returns a table that takes every path of `used` back to where it was, or fails if two of those
// would meet. Other paths may not come back.
pub fn Renaming.inverse_within(self, used: Branches<S>) -> Renaming<S> fails Collision<S> {
  // Each piece of `used` moves whole, so one rule takes it back.
  var starts = Map<List<S>, List<S>>()
  for cut in @cuts(used) {
    if not used.has(cut) { continue }
    end = @apply(cut)
    if starts.put(end, cut) is some(other) {
      fail Collision { first: other, second: cut, destination: end }
    }
  }

  // A piece may also land inside another. That's only safe if the other has a hole there.
  back = PrefixMap.new(starts)
  for end, start in back.entries {
    other = inherited_destination(back, end)
    if other != start and used.has(other) and @apply(other) == end {
      fail Collision { first: start, second: other, destination: end }
    }
  }

  reduce(back.entries)
}
