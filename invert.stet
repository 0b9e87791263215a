// Builds the table that undoes another, or finds two paths that show why there's none.

part of renaming

// Two different paths both end up at `destination`, so no table can take both of them back.
pub data Collision<S: Key + Copy + Owned> { first: List<S>, second: List<S>, destination: List<S> }

Collision<S: Shown> is Shown {
  fn text(self) -> Text { "{@first} and {@second} both end up at {@destination}" }
}

// Returns a table that takes every path back to where it was, or fails if two paths would meet.
//
// A path that no rule matches counts too, so `a -> b` alone is refused: `b` was already there. If
// you know that it wasn't, use `inverse_within`.
pub fn Renaming.inverse(self) -> Renaming<S> fails Collision<S> {
  claim if fails Collision(found) { @shows(found) }
  claim if succeeds {
    every path: AnyPath<S> { result.moved(@moved(path.segments)) == path.segments }
  }

  // The table undoes its inverse at just the places that it reaches.
  claim if succeeds {
    every end: AnyPath<S> {
      (@moved(result.moved(end.segments)) == end.segments) == @has_origin(end.segments)
    }
  }

  // No inverse is ever given for a table that merges two paths.
  claim every one: List<S> {
    every other: List<S> {
      if one != other and @moved(one) == @moved(other) { fails }
    }
  }

  @inverse_within(Branches.everything())
}

// Returns a table that takes every path of `used` back to where it was, or fails if two of those
// would meet. Other paths may not come back.
pub fn Renaming.inverse_within(self, used: Branches<S>) -> Renaming<S> fails Collision<S> {
  claim if fails Collision(found) {
    @shows(found) and used.contains(found.first) and used.contains(found.second)
  }

  claim if fails Collision(found) { is_cut(self, used, found.first) }
  claim if succeeds {
    every path: AnyPath<S> {
      if used.contains(path.segments) { result.moved(@moved(path.segments)) == path.segments }
    }
  }

  // Wherever a path of `used` arrives, the inverse leads into `used`, and the table undoes that.
  claim if succeeds {
    every end: AnyPath<S> {
      if @reaches(used, end.segments) {
        used.contains(result.moved(end.segments))
          and @moved(result.moved(end.segments)) == end.segments
      }
    }
  }

  // No other place gets a rule.
  claim if succeeds {
    every rule: Rule<S> {
      if result.needs(rule) { @reaches(used, rule.from) }
    }
  }

  // Each piece of `used` moves whole, so one rule takes it back.
  var starts = Map<List<S>, List<S>>()
  cuts = @cuts(used)
  for at, cut in cuts {
    invariant every end, start in starts {
      used.contains(start) and @moved(start) == end and any i in 0..at { cuts[i].path == start }
    }

    invariant every i in 0..at {
      not cuts[i].is_in or starts.get(@moved(cuts[i].path)) == cuts[i].path
    }

    if not cut.is_in { continue }
    end = @apply(cut.path)
    if starts.put(end, cut.path) is some(other) {
      fail Collision { first: other, second: cut.path, destination: end }
    }
  }

  // A piece may also land inside another. That's only safe if the other has a hole there.
  back = PrefixMap.new(starts)
  for end, start in back.entries {
    invariant every key, _ in back.entries {
      _rest.has(key) or lands_alone(self, used, back.entries, key)
    }

    other = inherited_destination(back, end)
    if other != start and used.has(other) and @apply(other) == end {
      fail Collision { first: start, second: other, destination: end }
    }
  }

  prove every path: AnyPath<S> {
    if used.contains(path.segments) {
      moved(back.entries, AnyPath { segments: @moved(path.segments) }.segments) == path.segments
    }
  } by {
    takes_path_back(self, used, back.entries, path.segments)
  }

  reduce(back.entries)
}

// The collision's two paths are different, and this table sends both to its destination.
pub spec fn Renaming.shows(self, collision: Collision<S>) -> Bool {
  collision.first != collision.second
    and @moved(collision.first) == collision.destination
    and @moved(collision.second) == collision.destination
}

// This table sends some path to `end`.
pub spec fn Renaming.has_origin(self, end: [S]) -> Bool {
  any start: AnyPath<S> { @moved(start.segments) == end }
}
