// For between.stet: why a table between two versions is small, if there are no merges.
//
// A path that no rule ever names keeps its parent at every version, so it never needs a rule. The
// others never meet, so there's at most one of them for each of the steps' rules.

part of renaming

// Where the prefixes of the first `count` steps' rules are now.
spec fn landmarks<S: Key + Copy + Owned>(steps: [Step<S>], count: Int) -> [AnyPath<S>] {
  require 0 <= count <= steps.size
  claim result.size == steps[..count].sum(step => step.moves.targets.entries.size)
  claim every at in 0..count {
    every from, _ in steps[at].moves.targets.entries { result.has(present_path(steps, at, from)) }
  }

  decreases count

  if count == 0 { return [] }
  prefixes = steps[count - 1].moves.targets.entries.keys()
  landmarks(steps, count - 1) + prefixes.map(from => present_path(steps, count - 1, from))
}

spec fn present_path<S: Key + Copy + Owned>(
  steps: [Step<S>],
  version: Int,
  path: [S],
) -> AnyPath<S> {
  AnyPath { segments: followed(steps, version, steps.size, path) }
}

spec fn is_unnamed<S: Key + Copy + Owned>(steps: [Step<S>], version: Int, path: [S]) -> Bool {
  not landmarks(steps, steps.size).has(present_path(steps, version, path))
}

proof fn same_present_path<S: Key + Copy + Owned>(steps: [Step<S>], from: Int, to: Int, path: [S]) {
  require 0 <= from <= to <= steps.size
  claim present_path(steps, to, followed(steps, from, to, path)) == present_path(steps, from, path)
  decreases to

  if to > from {
    same_present_path(steps, from, to - 1, path)
    following_from_the_front(steps, to - 1, steps.size, followed(steps, from, to - 1, path))
  }
}

// One step takes an unnamed path along with its parent, and rules out both or neither.
proof fn unnamed_through_a_step<S: Key + Copy + Owned>(steps: [Step<S>], at: Int, path: [S]) {
  require 0 <= at < steps.size, is_unnamed(steps, at, path)
  claim is_unnamed(steps, at + 1, steps[at].moves.moved(path))
  claim not steps[at].moves.targets.entries.has(path)
  claim if not path.is_empty() and steps[at].rules_out(parent(path)) { steps[at].rules_out(path) }

  following_from_the_front(steps, at, steps.size, path)
  if not path.is_empty() and steps[at].rules_out(parent(path)) {
    ruled_out_with_parent(steps[at].moves, path)
  }
}

proof fn unnamed_follows_parent<S: Key + Copy + Owned>(
  steps: [Step<S>],
  from: Int,
  to: Int,
  path: [S],
) {
  require 0 <= from <= to <= steps.size, is_unnamed(steps, from, path)
  claim followed(steps, from, to, path)
    == if path.is_empty() {
      []
    } else {
      followed(steps, from, to, parent(path)) + [path[path.size - 1]]
    }

  decreases to

  if to > from {
    unnamed_follows_parent(steps, from, to - 1, path)
    same_present_path(steps, from, to - 1, path)
  }
}

proof fn parent_survives<S: Key + Copy + Owned>(steps: [Step<S>], version: Int, path: [S]) {
  require 0 <= version <= steps.size, not path.is_empty()
  require is_unnamed(steps, version, path), survives(steps, version, path)
  claim survives(steps, version, parent(path))
  decreases steps.size - version

  if version == steps.size { return }
  unnamed_through_a_step(steps, version, path)
  end = steps[version].moves.moved(path)
  parent_survives(steps, version + 1, end)
}

proof fn parent_is_used<S: Key + Copy + Owned>(steps: [Step<S>], version: Int, path: [S]) {
  require 0 <= version <= steps.size, not path.is_empty()
  require is_unnamed(steps, version, path), is_used(steps, version, path)
  claim is_used(steps, version, parent(path))

  coming_from_somewhere(steps, 0, version, path)
  prove every start: AnyPath<S> {
    if is_used(steps, 0, start.segments) and followed(steps, 0, version, start.segments) == path {
      is_used(steps, version, parent(path))
    }
  } by {
    same_present_path(steps, 0, version, start.segments)
    unnamed_follows_parent(steps, 0, version, start.segments)
    parent_survives(steps, 0, start.segments)
    above = AnyPath { segments: parent(start.segments) }
    staying_in_use(steps, 0, version, above.segments)
  }
}

proof fn staying_apart<S: Key + Copy + Owned>(
  history: History<S>,
  version: Int,
  one: [S],
  other: [S],
) {
  require history.has_no_merges(), 0 <= version <= history.steps.size
  require one != other,
    survives(history.steps, version, one),
    survives(history.steps, version, other)
  claim present_path(history.steps, version, one) != present_path(history.steps, version, other)
  decreases history.steps.size - version

  steps = history.steps
  if version == steps.size { return }
  following_from_the_front(steps, version, steps.size, one)
  moves = steps[version].moves
  staying_apart(history, version + 1, moves.moved(one), moves.moved(other))
}

proof fn few_paths_are_named<S: Key + Copy + Owned>(
  history: History<S>,
  version: Int,
  moves: Renaming<S>,
) {
  require history.has_no_merges(), 0 <= version <= history.steps.size
  require every from, _ in moves.targets.entries {
    history.uses(version, from) and not is_unnamed(history.steps, version, from)
  }

  claim moves.rule_count() <= history.rule_total()

  (steps, prefixes) = (history.steps, moves.targets.entries.keys())
  prove every one in prefixes {
    every other in prefixes {
      if one != other {
        present_path(steps, version, one) != present_path(steps, version, other)
      }
    }
  } by {
    staying_apart(history, version, one, other)
  }

  pigeonhole(prefixes, from => present_path(steps, version, from), landmarks(steps, steps.size))
}

proof fn bounding_a_forward_table<S: Key + Copy + Owned>(
  history: History<S>,
  earlier: Int,
  later: Int,
  forward: Renaming<S>,
) {
  require 0 <= earlier <= later <= history.steps.size
  require leads_between(forward.targets.entries, history.steps, earlier, later)
  claim if history.has_no_merges() { forward.rule_count() <= history.rule_total() }
  claim every path: AnyPath<S> {
    if history.uses(earlier, path.segments) { history.uses(later, forward.moved(path.segments)) }
  } by {
    staying_in_use(history.steps, earlier, later, path.segments)
  }

  steps = history.steps
  prove every from, _ in forward.targets.entries { not is_unnamed(steps, earlier, from) } by {
    if is_unnamed(steps, earlier, from) {
      unnamed_follows_parent(steps, earlier, later, from)
      if not from.is_empty() { parent_is_used(steps, earlier, from) }
    }
  }

  if history.has_no_merges() { few_paths_are_named(history, earlier, forward) }
}

proof fn unnamed_comes_back_with_parent<S: Key + Copy + Owned>(
  steps: [Step<S>],
  earlier: Int,
  later: Int,
  back: Renaming<S>,
  start: [S],
) {
  require leads_back(back.targets.entries, steps, earlier, later), is_used(steps, earlier, start)

  spec end = followed(steps, earlier, later, start)
  claim not (back.targets.entries.has(end) and is_unnamed(steps, later, end))

  if not is_unnamed(steps, later, end) { return }
  same_present_path(steps, earlier, later, start)
  unnamed_follows_parent(steps, earlier, later, start)
  if not start.is_empty() { parent_is_used(steps, earlier, start) }
}

proof fn bounding_a_backward_table<S: Key + Copy + Owned>(
  history: History<S>,
  earlier: Int,
  later: Int,
  back: Renaming<S>,
) {
  require leads_back(back.targets.entries, history.steps, earlier, later)
  claim if history.has_no_merges() { back.rule_count() <= history.rule_total() }
  claim every end: AnyPath<S> {
    if history.uses(later, end.segments) { history.uses(earlier, back.moved(end.segments)) }
  } by {
    coming_from_somewhere(history.steps, earlier, later, end.segments)
  }

  steps = history.steps
  prove every end, _ in back.targets.entries { not is_unnamed(steps, later, end) } by {
    coming_from_somewhere(steps, earlier, later, end)
    prove every start: AnyPath<S> {
      if is_used(steps, earlier, start.segments)
          and followed(steps, earlier, later, start.segments) == end {
        not is_unnamed(steps, later, end)
      }
    } by {
      unnamed_comes_back_with_parent(steps, earlier, later, back, start.segments)
    }
  }

  if history.has_no_merges() { few_paths_are_named(history, later, back) }
}
