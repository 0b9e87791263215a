// Why tables that act alike reduce to the same rules.

part of renaming

// A reduced table's rule marks a path that parts from its parent, which takes a rule in any table.
proof fn every_rule_is_needed<S: Key>(
  reduced: Map<List<S>, List<S>>,
  other: Map<List<S>, List<S>>,
) {
  require is_reduced(reduced), act_alike(reduced, other)
  claim every from, to in reduced { other.get(from) == to }
}

proof fn reduced_form_is_unique<S: Key>(one: Map<List<S>, List<S>>, other: Map<List<S>, List<S>>) {
  require is_reduced(one), is_reduced(other)
  claim (one == other) == act_alike(one, other)

  if one == other { agreeing_on_rules_is_enough(one, other) }

  // Each has all of the other's rules.
  if act_alike(one, other) {
    every_rule_is_needed(one, other)
    every_rule_is_needed(other, one)
  }
}

proof fn equal_rules_agree<S: Key>(one: Map<List<S>, List<S>>, other: Map<List<S>, List<S>>) {
  require one == other
  claim every path: AnyPath<S> { moved(one, path.segments) == moved(other, path.segments) }
}

spec fn sends_as_listed<S: Key>(
  targets: Map<List<S>, List<S>>,
  listed: Map<List<S>, List<S>>,
) -> Bool {
  every from, to in listed { moved(targets, from) == to }
}

proof fn agreeing_on_rules_is_enough<S: Key>(
  one: Map<List<S>, List<S>>,
  other: Map<List<S>, List<S>>,
) {
  require sends_as_listed(one, other), sends_as_listed(other, one)
  claim act_alike(one, other)
}

// If one table follows all of another's rules, and has none besides, the two act alike.
internal proof fn rules_describe_table<S: Key + Copy + Owned>(
  moves: Renaming<S>,
  rules: [Rule<S>],
  loaded: Renaming<S>,
) {
  require every rule: Rule<S> { rules.has(rule) == moves.needs(rule) }
  require every rule in rules { loaded.moved(rule.from) == rule.to }
  require every rule: Rule<S> {
    if loaded.needs(rule) { rules.has(rule) }
  }

  claim act_alike(loaded.targets.entries, moves.targets.entries)

  prove every from, to in moves.targets.entries { loaded.moved(from) == to } by {
    prove rules.has(Rule { from, to })
  }

  prove every from, to in loaded.targets.entries { moves.moved(from) == to } by {
    prove rules.has(Rule { from, to })
  }

  agreeing_on_rules_is_enough(loaded.targets.entries, moves.targets.entries)
}
