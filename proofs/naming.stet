// Why a move is refused just when it should be: when a branch is out of use, or it would rule out
// something that was moved by name.

part of renaming

spec fn has_none_below<S: Key + Copy + Owned>(set: Branches<S>, prefix: [S]) -> Bool {
  every path: AnyPath<S> {
    not (prefix.is_prefix_of(path.segments) and set.contains(path.segments))
  }
}

// `above` has each rule's prefix that `root` starts with, and that's shorter than `limit`.
spec fn Renaming.lists_rules_above(self, above: Set<List<S>>, root: [S], limit: Int) -> Bool {
  limit <= root.size and every size in 0..limit {
    not @targets.entries.has(root[..size]) or above.has(root[..size])
  }
}

spec fn Renaming.lists_rules_above_roots(self, above: Set<List<S>>, set: Branches<S>) -> Bool {
  every root: AnyPath<S> {
    if set.has_branch_at(root.segments) {
      @lists_rules_above(above, root.segments, root.segments.size)
    }
  }
}

// Going up from one of the set's paths leads to the prefix, or to a root below it.
proof fn climbing_to_a_root<S: Key + Copy + Owned>(
  moves: Renaming<S>,
  set: Branches<S>,
  above: Set<List<S>>,
  prefix: [S],
  path: [S],
) {
  require moves.lists_rules_above_roots(above, set), moves.targets.entries.has(prefix)
  require prefix.is_prefix_of(path), set.contains(path)
  claim set.contains(prefix) or above.has(prefix)
  decreases path.size

  if path.size == prefix.size { return }
  if not set.has_branch_at(AnyPath { segments: path }.segments) {
    climbing_to_a_root(moves, set, above, prefix, parent(path))
  }
}

proof fn finding_a_root<S: Key + Copy + Owned>(
  moves: Renaming<S>,
  set: Branches<S>,
  above: Set<List<S>>,
  prefix: [S],
) {
  require moves.lists_rules_above_roots(above, set), moves.targets.entries.has(prefix)
  claim set.contains(prefix) != has_none_below(set, prefix) or above.has(prefix)

  prove every path: AnyPath<S> {
    if prefix.is_prefix_of(path.segments) and set.contains(path.segments) {
      set.contains(prefix) or above.has(prefix)
    }
  } by {
    climbing_to_a_root(moves, set, above, prefix, path.segments)
  }
}

proof fn branches_lie_in_area<S: Key + Copy + Owned>(
  history: History<S>,
  moves: Renaming<S>,
  area: Branches<S>,
  used: Branches<S>,
) {
  require moves.stays_in(area)
  require every path: AnyPath<S> {
    used.contains(path.segments)
      == (history.present.contains(path.segments) and area.contains(path.segments))
  }

  claim every from, _ in moves.targets.entries {
    history.lacks_branch(moves, from) == has_none_below(used, from)
  } by {
    prove every path: AnyPath<S> {
      if from.is_prefix_of(path.segments) {
        used.contains(path.segments) == history.uses(history.steps.size, path.segments)
      }
    } by {
      area_has_branch(area, from, path.segments)
    }
  }
}

// Each rule's prefix that had been reached is still in use, and `named` has its present path.
spec fn keeps_named<S: Key + Copy + Owned>(steps: [Step<S>], named: Map<List<S>, Int>) -> Bool {
  every at in 0..steps.size {
    every from, _ in steps[at].moves.targets.entries {
      if is_reached(steps, at, from) {
        survives(steps, at, from) and named.has(followed(steps, at, steps.size, from))
      }
    }
  }
}

// The step takes a path that has this number in `named` to `end`.
spec fn Step.carries_name(self, named: Map<List<S>, Int>, end: [S], number: Int) -> Bool {
  any start, given in named { given == number and @moves.moved(start) == end }
}

// One of the step's rules has a present path as its prefix, and `end` as its target.
spec fn Step.gives_name(self, present: Branches<S>, end: [S]) -> Bool {
  any from, to in @moves.targets.entries { to == end and present.contains(from) }
}

// How one more step changes what becomes of a path.
proof fn going_one_step_further<S: Key + Copy + Owned>(
  steps: [Step<S>],
  step: Step<S>,
  version: Int,
  path: [S],
) {
  require 0 <= version <= steps.size

  spec (longer, place) = (steps + [step], followed(steps, version, steps.size, path))
  claim followed(longer, version, longer.size, path) == step.moves.moved(place)
  claim survives(longer, version, path)
    == (survives(steps, version, path) and not step.rules_out(place))
  claim is_reached(longer, version, path) == is_reached(steps, version, path)

  decreases steps.size - version

  if version < steps.size {
    following_from_the_front(steps, version, steps.size, path)
    going_one_step_further(steps, step, version + 1, steps[version].moves.moved(path))
  }
}

proof fn still_named<S: Key + Copy + Owned>(
  steps: [Step<S>],
  step: Step<S>,
  number: Int,
  path: [S],
) {
  require was_named(steps, number, path), not step.rules_out(path)
  claim was_named(steps + [step], number, step.moves.moved(path))

  prove every from, _ in steps[number - 1].moves.targets.entries {
    if is_used(steps, number - 1, from) and followed(steps, number - 1, steps.size, from) == path {
      is_used(steps + [step], number - 1, from)
        and followed(steps + [step], number - 1, steps.size + 1, from) == step.moves.moved(path)
    }
  } by {
    going_one_step_further(steps, step, number - 1, from)
  }
}

proof fn naming_after_a_step<S: Key + Copy + Owned>(
  steps: [Step<S>],
  step: Step<S>,
  present: Branches<S>,
  before: Map<List<S>, Int>,
  after: Map<List<S>, Int>,
) {
  require has_reached(present, steps), keeps_named(steps, before)
  require every path, number in before {
    was_named(steps, number, path)
      and not step.rules_out(path)
      and after.has(step.moves.moved(path))
  }

  require every from, to in step.moves.targets.entries {
    after.has(to) or not present.contains(from)
  }

  require every end, number in after {
    step.carries_name(before, end, number)
      or (number == steps.size + 1 and step.gives_name(present, end))
  }

  claim every path, number in after { was_named(steps + [step], number, path) }
  claim keeps_named(steps + [step], after)

  longer = steps + [step]
  prove every path, number in before { was_named(longer, number, step.moves.moved(path)) } by {
    still_named(steps, step, number, path)
  }

  prove every from, to in step.moves.targets.entries {
    if present.contains(from) { was_named(longer, longer.size, to) }
  } by {
    going_one_step_further(steps, step, steps.size, from)
  }

  prove every at in 0..longer.size {
    every from, _ in longer[at].moves.targets.entries {
      if is_reached(longer, at, from) {
        survives(longer, at, from) and after.has(followed(longer, at, longer.size, from))
      }
    }
  } by {
    going_one_step_further(steps, step, at, from)
  }
}
