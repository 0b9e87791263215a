// Why the longest matching rule decides a path, and why dropping implied rules changes nothing.

part of renaming

proof fn longest_rule_decides<S: Key>(targets: Map<List<S>, List<S>>, path: [S], size: Int) {
  require is_longest_match(targets, path, size)
  claim moved(targets, path) == targets[path[..size]] + path[size..]
  decreases path.size

  if size < path.size { longest_rule_decides(targets, parent(path), size) }
}

proof fn unmatched_paths_stay<S: Key>(targets: Map<List<S>, List<S>>, path: [S]) {
  require has_no_match(targets, path)
  claim moved(targets, path) == path

  if not path.is_empty() { unmatched_paths_stay(targets, parent(path)) }
}

spec fn holds_rules<S: Key + Copy + Owned>(
  targets: Map<List<S>, List<S>>,
  rules: [Rule<S>],
) -> Bool {
  (every rule in rules { targets.get(rule.from) == rule.to }) and every from, _ in targets {
    any rule in rules { rule.from == from }
  }
}

proof fn moves_by_longest_rule<S: Key + Copy + Owned>(
  targets: Map<List<S>, List<S>>,
  rules: [Rule<S>],
) {
  require holds_rules(targets, rules)
  claim every path: List<S> {
    every rule in rules {
      if decides(rule, rules, path) { moved(targets, path) == rule.to + path[rule.from.size..] }
    }
  } by {
    longest_rule_decides(targets, path, rule.from.size)
  }

  claim every path: List<S> {
    if not rules.any(rule => rule.from.is_prefix_of(path)) { moved(targets, path) == path }
  }
}

// `kept` is `given`, without some rules that only send a path along with its parent.
spec fn drops_implied<S: Key>(given: Map<List<S>, List<S>>, kept: Map<List<S>, List<S>>) -> Bool {
  (every from, to in kept { given.get(from) == to })
    and every from, to in given { kept.has(from) or to == inherited(given, from) }
}

proof fn dropping_on_path<S: Key>(
  given: Map<List<S>, List<S>>,
  kept: Map<List<S>, List<S>>,
  path: [S],
) {
  require drops_implied(given, kept)
  claim moved(kept, path) == moved(given, path) and inherited(kept, path) == inherited(given, path)

  if not path.is_empty() { dropping_on_path(given, kept, parent(path)) }
}

proof fn dropping_implied_rules<S: Key>(given: Map<List<S>, List<S>>, kept: Map<List<S>, List<S>>) {
  require drops_implied(given, kept), every from, to in kept { to != inherited(given, from) }
  claim every path: AnyPath<S> { moved(kept, path.segments) == moved(given, path.segments) }

  claim is_reduced(kept)
}
