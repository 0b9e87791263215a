// Why going back through a history finds the names that a path has had, and the tables between its
// versions.

part of renaming

proof fn following_from_the_front<S: Key + Copy + Owned>(
  steps: [Step<S>],
  at: Int,
  to: Int,
  path: [S],
) {
  require 0 <= at < to <= steps.size
  claim followed(steps, at, to, path) == followed(steps, at + 1, to, steps[at].moves.moved(path))
  decreases to

  if to > at + 1 { following_from_the_front(steps, at, to - 1, path) }
}

proof fn staying_in_use<S: Key + Copy + Owned>(steps: [Step<S>], from: Int, to: Int, path: [S]) {
  require 0 <= from <= to <= steps.size, is_used(steps, from, path)
  claim is_used(steps, to, followed(steps, from, to, path))
  decreases to

  if to > from { staying_in_use(steps, from, to - 1, path) }
}

proof fn only_used_paths_have_names<S: Key + Copy + Owned>(history: History<S>, path: [S]) {
  claim history.present.contains(path) == history.uses(history.steps.size, path)
  claim every version in 0..=history.steps.size {
    every name: AnyPath<S> {
      if history.held(path, version, name.segments) { history.uses(history.steps.size, path) }
    }
  }

  prove every version in 0..=history.steps.size {
    every name: AnyPath<S> {
      if history.held(path, version, name.segments) { history.uses(history.steps.size, path) }
    }
  } by {
    staying_in_use(history.steps, version, history.steps.size, name.segments)
  }
}

spec fn History.are_holders(self, names: Set<List<S>>, path: [S], version: Int) -> Bool {
  every name: AnyPath<S> {
    names.has(name.segments) == @held(path, version, name.segments)
  }
}

spec fn Step.are_admitted_origins(self, starts: Set<List<S>>, ends: Set<List<S>>) -> Bool {
  every start: AnyPath<S> {
    starts.has(start.segments)
      == (@admits(start.segments) and ends.has(@moves.moved(start.segments)))
  }
}

proof fn rewinding_holders<S: Key + Copy + Owned>(
  history: History<S>,
  path: [S],
  at: Int,
  ends: Set<List<S>>,
  starts: Set<List<S>>,
) {
  require 0 <= at < history.steps.size, history.are_holders(ends, path, at + 1)
  require history.steps[at].are_admitted_origins(starts, ends)
  claim history.are_holders(starts, path, at)

  prove every name: AnyPath<S> {
    starts.has(name.segments) == history.held(path, at, name.segments)
  } by {
    rewinding_a_path(history.steps, at, name.segments)
    following_from_the_front(history.steps, at, history.steps.size, name.segments)
  }
}

// Only the set's paths have rules.
spec fn has_rules_in<S: Key + Copy + Owned>(
  targets: Map<List<S>, List<S>>,
  set: Branches<S>,
) -> Bool {
  every from, _ in targets { set.contains(from) }
}

// Each of the set's paths has a rule, or a parent in the set.
spec fn has_rules_at_roots<S: Key + Copy + Owned>(
  targets: Map<List<S>, List<S>>,
  set: Branches<S>,
) -> Bool {
  every path: AnyPath<S> {
    targets.has(path.segments) or not set.has_branch_at(path.segments)
  }
}

// The rules send each of the set's paths through this table, and then through `onward`.
spec fn Renaming.sends_on(
  self,
  set: Branches<S>,
  targets: Map<List<S>, List<S>>,
  onward: Map<List<S>, List<S>>,
) -> Bool {
  every path: AnyPath<S> {
    if set.contains(path.segments) {
      moved(targets, path.segments) == moved(onward, @moved(path.segments))
    }
  }
}

// Each rule is for one of the set's paths, and sends it through this table and then `onward`.
spec fn Renaming.leads_on(
  self,
  set: Branches<S>,
  targets: Map<List<S>, List<S>>,
  onward: Map<List<S>, List<S>>,
) -> Bool {
  every from, to in targets { set.contains(from) and to == moved(onward, @moved(from)) }
}

proof fn sends_path_on<S: Key + Copy + Owned>(
  moves: Renaming<S>,
  set: Branches<S>,
  targets: Map<List<S>, List<S>>,
  onward: Map<List<S>, List<S>>,
  path: [S],
) {
  require set.contains(path), every from, to in targets { to == moved(onward, moves.moved(from)) }
  require every start: AnyPath<S> {
    if set.contains(start.segments) and not targets.has(start.segments) {
      not is_cut(moves, set, start.segments) and not onward.has(moves.moved(start.segments))
    }
  }

  claim moved(targets, path) == moved(onward, moves.moved(path))

  if not targets.has(AnyPath { segments: path }.segments) {
    sends_path_on(moves, set, targets, onward, parent(path))
  }
}

// `after` has the fresh rules in the area, and the rules from before outside it.
spec fn is_spliced<S: Key + Copy + Owned>(
  before: Map<List<S>, List<S>>,
  area: Branches<S>,
  fresh: Map<List<S>, List<S>>,
  after: Map<List<S>, List<S>>,
) -> Bool {
  every key: AnyPath<S> {
    after.get(key.segments)
      == if area.contains(key.segments) {
        fresh.get(key.segments)
      } else {
        before.get(key.segments)
      }
  }
}

proof fn splice_moves_path<S: Key + Copy + Owned>(
  before: Map<List<S>, List<S>>,
  area: Branches<S>,
  paths: Branches<S>,
  fresh: Map<List<S>, List<S>>,
  after: Map<List<S>, List<S>>,
  path: [S],
) {
  require area.has_no_holes(), area.covers(paths), has_rules_at_roots(fresh, paths)
  require is_spliced(before, area, fresh, after)
  claim if paths.contains(path) { moved(after, path) == moved(fresh, path) }
  claim if not area.contains(path) { moved(after, path) == moved(before, path) }

  if not path.is_empty() {
    splice_moves_path(before, area, paths, fresh, after, parent(path))
  }
}

proof fn putting_before<S: Key + Copy + Owned>(
  moves: Renaming<S>,
  area: Branches<S>,
  paths: Branches<S>,
  before: Map<List<S>, List<S>>,
  fresh: Map<List<S>, List<S>>,
  spliced: Map<List<S>, List<S>>,
  after: Map<List<S>, List<S>>,
) {
  require area.has_no_holes(), area.covers(paths), moves.sends_on(paths, fresh, before)
  require has_rules_in(fresh, paths), has_rules_at_roots(fresh, paths)
  require is_spliced(before, area, fresh, spliced), drops_implied(spliced, after)
  require every from, to in after { not area.contains(from) or to != inherited(spliced, from) }
  claim moves.is_put_before(after, before, area, paths)

  prove every path: AnyPath<S> {
    (not paths.contains(path.segments)
        or moved(after, path.segments) == moved(fresh, path.segments))
      and (area.contains(path.segments)
        or moved(after, path.segments) == moved(before, path.segments))
  } by {
    splice_moves_path(before, area, paths, fresh, spliced, path.segments)
    dropping_on_path(spliced, after, path.segments)
  }
}

// The rules take each path in use at one version to its place at a later one, and name no other.
spec fn leads_between<S: Key + Copy + Owned>(
  targets: Map<List<S>, List<S>>,
  steps: [Step<S>],
  from: Int,
  to: Int,
) -> Bool {
  (every key, _ in targets { is_used(steps, from, key) }) and every path: AnyPath<S> {
    if is_used(steps, from, path.segments) {
      moved(targets, path.segments) == followed(steps, from, to, path.segments)
    }
  }
}

proof fn no_rules_lead_nowhere<S: Key + Copy + Owned>(
  targets: Map<List<S>, List<S>>,
  steps: [Step<S>],
  version: Int,
) {
  require targets.is_empty()
  claim leads_between(targets, steps, version, version)
  claim if 0 <= version <= steps.size { leads_back(targets, steps, version, version) }
}

proof fn only_merges_meet<S: Key + Copy + Owned>(
  history: History<S>,
  version: Int,
  found: Meeting<S>,
) {
  require history.shows(found, version)
  claim not history.steps[found.step - 1].is_move

  (steps, at) = (history.steps, found.step - 1)
  staying_in_use(steps, version, at, found.first)
  staying_in_use(steps, version, at, found.second)
}
