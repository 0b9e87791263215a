// For splice.stet: why a step can be put in front of a table by changing only its area's rules.

part of renaming

// Only the set's paths have rules.
spec fn has_rules_in<S: Key + Copy + Owned>(
  targets: Map<List<S>, List<S>>,
  set: Branches<S>,
) -> Bool {
  every from, _ in targets { set.contains(from) }
}

// Each of the set's paths has a rule, or a parent in the set.
spec fn has_rules_at_roots<S: Key + Copy + Owned>(
  targets: Map<List<S>, List<S>>,
  set: Branches<S>,
) -> Bool {
  every path: AnyPath<S> {
    targets.has(path.segments) or not set.has_branch_at(path.segments)
  }
}

// The rules send each of the set's paths through this table, and then through `onward`.
spec fn Renaming.sends_on(
  self,
  set: Branches<S>,
  targets: Map<List<S>, List<S>>,
  onward: Map<List<S>, List<S>>,
) -> Bool {
  every path: AnyPath<S> {
    if set.contains(path.segments) {
      moved(targets, path.segments) == moved(onward, @moved(path.segments))
    }
  }
}

// Each rule is for one of the set's paths, and sends it through this table and then `onward`.
spec fn Renaming.leads_on(
  self,
  set: Branches<S>,
  targets: Map<List<S>, List<S>>,
  onward: Map<List<S>, List<S>>,
) -> Bool {
  every from, to in targets { set.contains(from) and to == moved(onward, @moved(from)) }
}

proof fn sends_path_on<S: Key + Copy + Owned>(
  moves: Renaming<S>,
  set: Branches<S>,
  targets: Map<List<S>, List<S>>,
  onward: Map<List<S>, List<S>>,
  path: [S],
) {
  require set.contains(path), every from, to in targets { to == moved(onward, moves.moved(from)) }
  require every start: AnyPath<S> {
    if set.contains(start.segments) and not targets.has(start.segments) {
      not is_cut(moves, set, start.segments) and not onward.has(moves.moved(start.segments))
    }
  }

  claim moved(targets, path) == moved(onward, moves.moved(path))

  if not targets.has(AnyPath { segments: path }.segments) {
    sends_path_on(moves, set, targets, onward, parent(path))
  }
}

// `after` has the fresh rules in the area, and the rules from before outside it.
spec fn is_spliced<S: Key + Copy + Owned>(
  before: Map<List<S>, List<S>>,
  area: Branches<S>,
  fresh: Map<List<S>, List<S>>,
  after: Map<List<S>, List<S>>,
) -> Bool {
  every key: AnyPath<S> {
    after.get(key.segments)
      == if area.contains(key.segments) {
        fresh.get(key.segments)
      } else {
        before.get(key.segments)
      }
  }
}

proof fn splice_moves_path<S: Key + Copy + Owned>(
  before: Map<List<S>, List<S>>,
  area: Branches<S>,
  paths: Branches<S>,
  fresh: Map<List<S>, List<S>>,
  after: Map<List<S>, List<S>>,
  path: [S],
) {
  require area.has_no_holes(), area.covers(paths), has_rules_at_roots(fresh, paths)
  require is_spliced(before, area, fresh, after)
  claim if paths.contains(path) { moved(after, path) == moved(fresh, path) }
  claim if not area.contains(path) { moved(after, path) == moved(before, path) }

  if not path.is_empty() {
    splice_moves_path(before, area, paths, fresh, after, parent(path))
  }
}

proof fn putting_before<S: Key + Copy + Owned>(
  moves: Renaming<S>,
  area: Branches<S>,
  paths: Branches<S>,
  before: Map<List<S>, List<S>>,
  fresh: Map<List<S>, List<S>>,
  spliced: Map<List<S>, List<S>>,
  after: Map<List<S>, List<S>>,
) {
  require area.has_no_holes(), area.covers(paths), moves.sends_on(paths, fresh, before)
  require has_rules_in(fresh, paths), has_rules_at_roots(fresh, paths)
  require is_spliced(before, area, fresh, spliced), drops_implied(spliced, after)
  require every from, to in after { not area.contains(from) or to != inherited(spliced, from) }
  claim moves.is_put_before(after, before, area, paths)

  prove every path: AnyPath<S> {
    (not paths.contains(path.segments)
        or moved(after, path.segments) == moved(fresh, path.segments))
      and (area.contains(path.segments)
        or moved(after, path.segments) == moved(before, path.segments))
  } by {
    splice_moves_path(before, area, paths, fresh, spliced, path.segments)
    dropping_on_path(spliced, after, path.segments)
  }
}
