// Tables that move whole branches of a path space.
//
// A path is a list of segments, of any type that can be a Map's key. A rule replaces one leading
// run of segments by another. The longest rule that matches a path decides where it goes, and a
// path that no rule matches stays where it is.

pub module

// No index, slice or call here may be out of range, whatever a user passes.
must only panic explicitly

part between
part chain
part forwarding
part history
part invert
part layers
part moves
part origins
part rewind
part splice
part translate
part proofs/between
part proofs/between_size
part proofs/chain
part proofs/forwarding
part proofs/history
part proofs/history_paths
part proofs/invert
part proofs/layers
part proofs/moves
part proofs/origins
part proofs/renaming
part proofs/rewind
part proofs/splice
part proofs/translate
part proofs/translate_image

import ./branches
import ./prefix_map { AnyPath, PrefixMap, has_no_match, is_longest_match, parent }

// A set of paths that's made of whole branches, which may have holes in them.
pub type Branches<S: Key + Copy + Owned> = branches.Branches<S>

// Moves `from`, and everything below it, to `to`. Either may be the empty path, which is the root.
pub data Rule<S: Key + Copy + Owned> { from: List<S>, to: List<S> }

// Two rules of one table send `from` to different places. `second` is from the earliest rule that
// contradicts one before it, and `first` is from that one.
pub data Conflict<S: Key + Copy + Owned> { from: List<S>, first: List<S>, second: List<S> }

Conflict<S: Shown> is Shown {
  fn text(self) -> Text { "{@from} is sent to both {@first} and {@second}" }
}

// A table of rules, which is always kept in its minimal form.
pub type Renaming<S: Key + Copy + Owned> { targets: Targets<S>, sources: Sources<S> }
  claim is_reduced(@targets.entries)
  claim is_indexed(@targets.entries, @sources.entries)

// Has each rule's `to`, under its `from`.
type Targets<S: Key + Copy + Owned> = PrefixMap<S, List<S>>

// The same rules backward: has each rule's `from`, under its `to`.
type Sources<S: Key + Copy + Owned> = PrefixMap<S, List<List<S>>>

// Two tables are equal exactly when they send every path to the same place.
Renaming<S> is Equal {
  fn equals(self, other: Self) -> Bool {
    claim result == act_alike(@targets.entries, other.targets.entries)
    claim if result {
      every path: AnyPath<S> { @moved(path.segments) == other.moved(path.segments) }
    }

    // A table is kept reduced, and only one reduced table acts in any given way.
    proof reduced_form_is_unique(@targets.entries, other.targets.entries)
    prove if @targets.entries == other.targets.entries {
      every path: AnyPath<S> { @moved(path.segments) == other.moved(path.segments) }
    } by {
      equal_rules_agree(@targets.entries, other.targets.entries)
    }

    @targets.entries == other.targets.entries
  }
}

// Returns the table that moves nothing.
pub fn Renaming.identity() -> Renaming<S> {
  claim every path: AnyPath<S> { result.moved(path.segments) == path.segments }

  reduce(Map<List<S>, List<S>>())
}

// Makes the table for one reorganization. Its rules take effect together, so their order doesn't
// matter, and `a -> b` with `b -> a` is a swap. A rule may be given twice.
pub fn Renaming.of(rules: [Rule<S>]) -> Renaming<S> fails Conflict<S> {
  claim fails == any one in rules {
    any other in rules { one.from == other.from and one.to != other.to }
  }

  claim if fails Conflict(found) { is_first_conflict(found, rules) }
  claim if succeeds {
    every rule in rules { result.moved(rule.from) == rule.to }
  }

  claim if succeeds {
    every path: List<S> {
      every rule in rules {
        if decides(rule, rules, path) { result.moved(path) == rule.to + path[rule.from.size..] }
      }
    }
  }

  claim if succeeds {
    every path: List<S> {
      if not rules.any(rule => rule.from.is_prefix_of(path)) { result.moved(path) == path }
    }
  }

  // The table has no rule that wasn't given.
  claim if succeeds {
    every rule: Rule<S> {
      if result.needs(rule) { rules.has(rule) }
    }
  }

  var targets = Map<List<S>, List<S>>()
  for rule in rules {
    if targets.put(rule.from, rule.to) is some(first) and first != rule.to {
      fail Conflict { from: rule.from, first, second: rule.to }
    }
  }

  proof moves_by_longest_rule(targets, rules)
  reduce(targets)
}

// Returns where the path ends up.
pub fn Renaming.apply(self, path: [S]) -> List<S> {
  claim result == @moved(path)

  destination(@targets, path)
}

// Returns the table that acts as this one followed by `next`.
pub fn Renaming.then(self, next: Renaming<S>) -> Renaming<S> {
  claim every path: AnyPath<S> {
    result.moved(path.segments) == next.moved(@moved(path.segments))
  }

  @try_then(next, Size.max_items()) else panic("no table has that many rules")
}

// Does what `then` does, but gives up once it has found more than `limit` rules. `targets_for`
// is its twin for just a set's paths. This one is kept apart, since it needs no lookups in a set.
fn Renaming.try_then(self, next: Renaming<S>, limit: Int) -> Renaming<S>? {
  claim if limit >= Size.max_items() { result is not none }
  claim if result is some(both) {
    every path: AnyPath<S> {
      both.moved(path.segments) == next.moved(@moved(path.segments))
    }
  }

  // A path can only part from its parent at one of our rules, or by landing on one of next's.
  var targets = Map<List<S>, List<S>>()
  for from, to in @targets.entries {
    invariant follows_both(self, next, targets)
    invariant every key, _ in @targets.entries { _rest.has(key) or targets.has(key) }

    targets[from] = next.apply(to)
  }

  @pull_back(next.targets.entries, edit targets, :all, limit)
  if targets.size > limit { return none }

  prove every path: AnyPath<S> {
    moved(targets, path.segments) == next.moved(@moved(path.segments))
  } by {
    composes_on_path(self, next, targets, path.segments)
  }

  reduce(targets)
}

// Returns the fewest rules that act as this table does.
pub fn Renaming.rules(self) -> Set<Rule<S>> {
  // These depend only on where paths go, so tables that act alike have the same ones.
  claim every rule: Rule<S> { result.has(rule) == @needs(rule) }

  // Any other rules that act alike have to include all of them.
  claim every other: Map<List<S>, List<S>> {
    if act_alike(@targets.entries, other) {
      every rule in result { other.get(rule.from) == rule.to }
    }
  }

  Set.of(@targets.entries.map((from, to) => Rule { from, to }))
}

// Returns the same rules in order of `from`, for printing or saving.
pub fn Renaming.sorted_rules<S: Key + Copy + Owned + Ordered>(self) -> List<Rule<S>> {
  claim every rule: Rule<S> { result.has(rule) == @needs(rule) }
  claim result.strictly_sorted((one, other) => one.from < other.from)

  listed = @rules().into_list()
  proof prefixes_are_ordered(listed)
  prove listed.all_distinct(rule => rule.from)
  listed.sorted_by(rule => rule.from[..])
}

// Returns a path that the two tables send to different places, or none if they act alike.
pub fn Renaming.disagreement(self, other: Renaming<S>) -> List<S>? {
  claim match result {
    some(path) => @moved(path) != other.moved(path)
    none => act_alike(@targets.entries, other.targets.entries)
  }

  // Any other path just follows its parent in both tables.
  for from, to in @targets.entries {
    if other.apply(from) != to { return from }
  }

  for from, to in other.targets.entries {
    if @apply(from) != to { return from }
  }

  proof agreeing_on_rules_is_enough(@targets.entries, other.targets.entries)
  none
}

// Returns the branches that the rules move paths from or to. No path enters them or leaves them,
// and every other path stays where it is.
fn Renaming.area(self) -> Branches<S> {
  claim @stays_in(result)

  var marks = Map<List<S>, Bool>()
  for from, to in @targets.entries {
    marks[from] = true
    marks[to] = true
  }

  spec roots = marks
  area = branches.from_marks(marks)
  proof area_is_closed(self, roots, area)
  area
}

fn Renaming.rule_count(self) -> Size { @targets.entries.size }

fn total_of_rules<T>(items: [T], count: pure fn(T) -> Size) -> Size {
  var total: Size = 0
  for item in items {
    total = Size.of(total + count(item)) else panic("no memory holds that many rules")
  }

  total
}

// Makes a table, without the rules that only send a path along with its parent. Each rule that's
// left marks a path that parts from its parent, where any table that acts alike needs a rule too.
// That's why the result is minimal, and depends only on where paths go.
fn reduce<S: Key + Copy + Owned>(take targets: Map<List<S>, List<S>>) -> Renaming<S> {
  claim every path: AnyPath<S> {
    result.moved(path.segments) == moved(old targets, path.segments)
  }

  claim every from, _ in result.targets.entries { (old targets).has(from) }

  given = PrefixMap.new(targets)
  var needed = Map<List<S>, List<S>>()
  for from, to in given.entries {
    invariant every key, end in needed {
      given.entries.get(key) == end and end != inherited(given.entries, key)
    }

    if not is_implied(given, from, to) { needed[from] = to }
  }

  proof dropping_implied_rules(given.entries, needed)
  sources = index_by_target(needed)
  Renaming { targets: PrefixMap.new(needed), sources }
}

// Does what `reduce` does for the rules in `area`, in place. Both are needed for speed. This copies
// only the rules that go, which suits one step's change to a large table. `reduce` copies only
// those that stay, which suits tables that cancel out.
fn reduce_within<S: Key + Copy + Owned>(edit targets: Targets<S>, area: Branches<S>) {
  claim drops_implied(old targets.entries, targets.entries)
  claim every from, to in targets.entries {
    not area.contains(from) or to != inherited(old targets.entries, from)
  }

  var implied = Set<List<S>>()
  for from, to in targets.entries {
    invariant every key in implied { targets.entries.get(key) == inherited(targets.entries, key) }
    invariant every key, end in targets.entries {
      _rest.has(key)
        or implied.has(key)
        or not area.contains(key)
        or end != inherited(targets.entries, key)
    }

    if area.has(from) and is_implied(targets, from, to) { implied.add(from) }
  }

  targets.remove_all(implied)
}

fn index_by_target<S: Key + Copy + Owned>(targets: Map<List<S>, List<S>>) -> Sources<S> {
  claim is_indexed(targets, result.entries)

  var sources = Map<List<S>, List<List<S>>>()
  for from, to in targets {
    invariant every key, end in targets {
      _rest.has(key) or (sources.get(end) is some(listed) and listed.has(key))
    }

    sources.get_or_insert(to, []).push(from)
  }

  PrefixMap.new(sources)
}

fn destination<S: Key + Copy + Owned>(targets: Targets<S>, path: [S]) -> List<S> {
  claim result == moved(targets.entries, path)

  (size, to) = targets.longest_match(path) else return copy path
  proof longest_rule_decides(targets.entries, path, size)
  to + path[size..]
}

// Returns where a path would go if it had no rule of its own.
fn inherited_destination<S: Key + Copy + Owned>(targets: Targets<S>, path: [S]) -> List<S> {
  claim result == inherited(targets.entries, path)

  last = path.last() else return []
  destination(targets, path[..path.size - 1]) + [last]
}

// Does what comparing `destination` with `end` does, without building a path.
fn sends<S: Key + Copy + Owned>(targets: Targets<S>, path: [S], end: [S]) -> Bool {
  claim result == (moved(targets.entries, path) == end)

  (size, to) = targets.longest_match(path) else return path == end
  proof longest_rule_decides(targets.entries, path, size)
  end.starts_with(to) and end[to.size..] == path[size..]
}

// Returns whether the rule only sends a path along with its parent.
fn is_implied<S: Key + Copy + Owned>(targets: Targets<S>, from: [S], to: [S]) -> Bool {
  claim result == (to == inherited(targets.entries, from))

  last = from.last() else return to.is_empty()
  to.last() == last and sends(targets, from[..from.size - 1], to[..to.size - 1])
}

// The claims are written in terms of these definitions, which are never compiled.

pub spec fn Renaming.moved(self, path: [S]) -> [S] { moved(@targets.entries, path) }

// The rule sends its prefix where the table does, and following its parent wouldn't get it there.
pub spec fn Renaming.needs(self, rule: Rule<S>) -> Bool {
  rule.to == @moved(rule.from) and rule.to != inherited(@targets.entries, rule.from)
}

// A path goes where its own rule says, or else along with its parent. `longest_rule_decides` and
// `unmatched_paths_stay` prove that this is the same as going by the longest match.
spec fn moved<S: Key>(targets: Map<List<S>, List<S>>, path: [S]) -> [S] {
  if targets.get(path) is some(to) { return to }
  if path.is_empty() { [] } else { moved(targets, parent(path)) + [path[path.size - 1]] }
}

// Where a path ends up after each of the tables has moved it.
pub spec fn moved_in_turn<S: Key + Copy + Owned>(series: [Renaming<S>], path: [S]) -> [S] {
  last = series.last() else return path
  last.moved(moved_in_turn(series[..series.size - 1], path))
}

spec fn inherited<S: Key>(targets: Map<List<S>, List<S>>, path: [S]) -> [S] {
  if path.is_empty() { [] } else { moved(targets, parent(path)) + [path[path.size - 1]] }
}

// No rule only sends a path along with its parent.
spec fn is_reduced<S: Key>(targets: Map<List<S>, List<S>>) -> Bool {
  every from, to in targets { to != inherited(targets, from) }
}

// The rule matches the path, and no longer one does.
spec fn decides<S: Key + Copy + Owned>(rule: Rule<S>, rules: [Rule<S>], path: [S]) -> Bool {
  rule.from.is_prefix_of(path) and every other in rules {
    if other.from.is_prefix_of(path) { other.from.size <= rule.from.size }
  }
}

// Both of the conflict's rules were given, in its order, and no rules conflict before its second.
spec fn is_first_conflict<S: Key + Copy + Owned>(conflict: Conflict<S>, rules: [Rule<S>]) -> Bool {
  conflict.first != conflict.second and any at in 0..rules.size {
    rules[at].from == conflict.from
      and rules[at].to == conflict.second
      and (any earlier in rules[..at] {
        earlier.from == conflict.from and earlier.to == conflict.first
      })
      and every one in rules[..at] {
        every other in rules[..at] { one.from != other.from or one.to == other.to }
      }
  }
}

spec fn act_alike<S: Key>(one: Map<List<S>, List<S>>, other: Map<List<S>, List<S>>) -> Bool {
  every path: List<S> { moved(one, path) == moved(other, path) }
}

spec fn is_indexed<S: Key>(
  targets: Map<List<S>, List<S>>,
  sources: Map<List<S>, List<List<S>>>,
) -> Bool {
  every from, to in targets { sources.get(to) is some(listed) and listed.has(from) }
}
