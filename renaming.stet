// Tables that move whole branches of a path space.
//
// A path is a list of segments, of any type that can be a Map's key. A rule replaces one leading
// run of segments by another. The longest rule that matches a path decides where it goes, and a
// path that no rule matches stays where it is.

pub module

import ./prefix_map { PrefixMap }

// Moves `from`, and everything below it, to `to`. Either may be the empty path, which is the root.
pub data Rule<S: Key + Copy + Owned> { from: List<S>, to: List<S> }

// Two rules of one table send `from` to different places.
pub data Conflict<S: Key + Copy + Owned> { from: List<S>, first: List<S>, second: List<S> }

Conflict<S: Shown> is Shown {
  fn text(self) -> Text { "{@from} is sent to both {@first} and {@second}" }
}

pub type Renaming<S: Key + Copy + Owned> { targets: PrefixMap<S, List<S>> }

// Makes the table for one reorganization. Its rules take effect together, so their order doesn't
// matter, and `a -> b` with `b -> a` is a swap. A rule may be given twice.
pub fn Renaming.of(rules: [Rule<S>]) -> Renaming<S> fails Conflict<S> {
  var targets = Map<List<S>, List<S>>()
  for rule in rules {
    if targets.put(rule.from, rule.to) is some(first) and first != rule.to {
      fail Conflict { from: rule.from, first, second: rule.to }
    }
  }

  Renaming { targets: PrefixMap.new(targets) }
}

// Returns where the path ends up.
pub fn Renaming.apply(self, path: [S]) -> List<S> {
  (size, to) = @targets.longest_match(path) else return copy path
  to + path[size..]
}
