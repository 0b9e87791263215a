// For renaming.stet: why the longest rule decides a path, why tables that act alike reduce to the
// same rules, why a composed table acts as its parts would, and why a table keeps to its area.

part of renaming

// This is -1 if no key matches.
spec fn longest_match_size<S: Key, V>(entries: Map<List<S>, V>, path: [S]) -> Int {
  claim if result < 0 {
    has_no_match(entries, path)
  } else {
    is_longest_match(entries, path, result)
  }

  if entries.has(path) { return path.size }
  if path.is_empty() { -1 } else { longest_match_size(entries, parent(path)) }
}

proof fn longest_rule_decides<S: Key>(targets: Map<List<S>, List<S>>, path: [S], size: Int) {
  require is_longest_match(targets, path, size)
  claim moved(targets, path) == targets[path[..size]] + path[size..]
  decreases path.size

  if size < path.size { longest_rule_decides(targets, parent(path), size) }
}

proof fn unmatched_paths_stay<S: Key>(targets: Map<List<S>, List<S>>, path: [S]) {
  require has_no_match(targets, path)
  claim moved(targets, path) == path

  if not path.is_empty() { unmatched_paths_stay(targets, parent(path)) }
}

spec fn holds_rules<S: Key + Copy + Owned>(
  targets: Map<List<S>, List<S>>,
  rules: [Rule<S>],
) -> Bool {
  (every rule in rules { targets.get(rule.from) == rule.to }) and every from, _ in targets {
    any rule in rules { rule.from == from }
  }
}

proof fn moves_by_longest_rule<S: Key + Copy + Owned>(
  targets: Map<List<S>, List<S>>,
  rules: [Rule<S>],
) {
  require holds_rules(targets, rules)
  claim every path: List<S> {
    every rule in rules {
      if decides(rule, rules, path) { moved(targets, path) == rule.to + path[rule.from.size..] }
    }
  } by {
    longest_rule_decides(targets, path, rule.from.size)
  }

  claim every path: List<S> {
    if not rules.any(rule => rule.from.is_prefix_of(path)) { moved(targets, path) == path }
  }
}

// `kept` is `given`, without some rules that only send a path along with its parent.
spec fn drops_implied<S: Key>(given: Map<List<S>, List<S>>, kept: Map<List<S>, List<S>>) -> Bool {
  (every from, to in kept { given.get(from) == to })
    and every from, to in given { kept.has(from) or to == inherited(given, from) }
}

proof fn dropping_on_path<S: Key>(
  given: Map<List<S>, List<S>>,
  kept: Map<List<S>, List<S>>,
  path: [S],
) {
  require drops_implied(given, kept)
  claim moved(kept, path) == moved(given, path) and inherited(kept, path) == inherited(given, path)

  if not path.is_empty() { dropping_on_path(given, kept, parent(path)) }
}

proof fn dropping_implied_rules<S: Key>(given: Map<List<S>, List<S>>, kept: Map<List<S>, List<S>>) {
  require drops_implied(given, kept), every from, to in kept { to != inherited(given, from) }
  claim every path: AnyPath<S> { moved(kept, path.segments) == moved(given, path.segments) }

  claim is_reduced(kept)
}

// A reduced table's rule marks a path that parts from its parent, which takes a rule in any table.
proof fn every_rule_is_needed<S: Key>(
  reduced: Map<List<S>, List<S>>,
  other: Map<List<S>, List<S>>,
) {
  require is_reduced(reduced), act_alike(reduced, other)
  claim every from, to in reduced { other.get(from) == to }
}

proof fn reduced_form_is_unique<S: Key>(one: Map<List<S>, List<S>>, other: Map<List<S>, List<S>>) {
  require is_reduced(one), is_reduced(other)
  claim (one == other) == act_alike(one, other)

  if one == other { agreeing_on_rules_is_enough(one, other) }

  // Each has all of the other's rules.
  if act_alike(one, other) {
    every_rule_is_needed(one, other)
    every_rule_is_needed(other, one)
  }
}

proof fn equal_rules_agree<S: Key>(one: Map<List<S>, List<S>>, other: Map<List<S>, List<S>>) {
  require one == other
  claim every path: AnyPath<S> { moved(one, path.segments) == moved(other, path.segments) }
}

spec fn sends_as_listed<S: Key>(
  targets: Map<List<S>, List<S>>,
  listed: Map<List<S>, List<S>>,
) -> Bool {
  every from, to in listed { moved(targets, from) == to }
}

proof fn agreeing_on_rules_is_enough<S: Key>(
  one: Map<List<S>, List<S>>,
  other: Map<List<S>, List<S>>,
) {
  require sends_as_listed(one, other), sends_as_listed(other, one)
  claim act_alike(one, other)
}

// If one table follows all of another's rules, and has none besides, the two act alike.
internal proof fn rules_describe_table<S: Key + Copy + Owned>(
  moves: Renaming<S>,
  rules: [Rule<S>],
  loaded: Renaming<S>,
) {
  require every rule: Rule<S> { rules.has(rule) == moves.needs(rule) }
  require every rule in rules { loaded.moved(rule.from) == rule.to }
  require every rule: Rule<S> {
    if loaded.needs(rule) { rules.has(rule) }
  }

  claim act_alike(loaded.targets.entries, moves.targets.entries)

  prove every from, to in moves.targets.entries { loaded.moved(from) == to } by {
    prove rules.has(Rule { from, to })
  }

  prove every from, to in loaded.targets.entries { moves.moved(from) == to } by {
    prove rules.has(Rule { from, to })
  }

  agreeing_on_rules_is_enough(loaded.targets.entries, moves.targets.entries)
}

// Each of the rules sends its own prefix where the two tables would.
spec fn follows_both<S: Key + Copy + Owned>(
  first: Renaming<S>,
  next: Renaming<S>,
  targets: Map<List<S>, List<S>>,
) -> Bool {
  every from, to in targets { to == next.moved(first.moved(from)) }
}

// A path that has no rule in the result follows its parent through both tables.
proof fn composes_on_path<S: Key + Copy + Owned>(
  first: Renaming<S>,
  next: Renaming<S>,
  targets: Map<List<S>, List<S>>,
  path: [S],
) {
  require follows_both(first, next, targets)
  require every from, _ in first.targets.entries { targets.has(from) }
  require every start: AnyPath<S> {
    if next.targets.entries.has(first.moved(start.segments)) { targets.has(start.segments) }
  }

  claim moved(targets, path) == next.moved(first.moved(path))

  if not path.is_empty() { composes_on_path(first, next, targets, parent(path)) }
}

proof fn prefixes_are_ordered<S: Key + Copy + Owned + Ordered>(rules: [Rule<S>]) {
  claim is_strict_weak_order(rules, (one, other) => one.from < other.from)
}

// The area has every rule's prefix and target, and no holes. No path enters it or leaves it, and
// the others stay where they are.
spec fn Renaming.stays_in(self, area: Branches<S>) -> Bool {
  area.has_no_holes()
    and (every from, to in @targets.entries { area.contains(from) and area.contains(to) })
    and every path: AnyPath<S> {
      if area.contains(path.segments) {
        area.contains(@moved(path.segments))
      } else {
        @moved(path.segments) == path.segments
      }
    }
}

proof fn stays_on_path<S: Key + Copy + Owned>(
  moves: Renaming<S>,
  marks: Map<List<S>, Bool>,
  path: [S],
) {
  require every _, is_in in marks { is_in }
  require every from, to in moves.targets.entries { marks.has(from) and marks.has(to) }
  claim moves.moved(path) == path
    or (branches.marked(marks, path) and branches.marked(marks, moves.moved(path)))

  if not path.is_empty() { stays_on_path(moves, marks, parent(path)) }
}

proof fn area_is_closed<S: Key + Copy + Owned>(
  moves: Renaming<S>,
  marks: Map<List<S>, Bool>,
  area: Branches<S>,
) {
  require every _, is_in in marks { is_in }
  require every from, to in moves.targets.entries { marks.has(from) and marks.has(to) }
  require every path: AnyPath<S> {
    area.contains(path.segments) == branches.marked(marks, path.segments)
  }

  claim moves.stays_in(area)

  prove every path: AnyPath<S> {
    moves.moved(path.segments) == path.segments
      or (area.contains(path.segments) and area.contains(moves.moved(path.segments)))
  } by {
    stays_on_path(moves, marks, path.segments)
    end = AnyPath { segments: moves.moved(path.segments) }
    prove area.contains(end.segments) == branches.marked(marks, end.segments)
  }
}

proof fn area_has_branch<S: Key + Copy + Owned>(area: Branches<S>, root: [S], path: [S]) {
  require area.has_no_holes(), area.contains(root), root.is_prefix_of(path)
  claim area.contains(path)
  decreases path.size

  if root.size < path.size { area_has_branch(area, root, parent(path)) }
}
