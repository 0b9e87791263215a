// Puts one step in front of a table, and only rebuilds the rules in that step's area.

part of renaming

// Makes `onward` send each of `paths` through this table first. The rest of `area` gets no rules,
// and the paths outside it go where they did.
fn Renaming.put_before(self, edit onward: Targets<S>, area: Branches<S>, paths: Branches<S>) {
  proved require area.has_no_holes() and area.covers(paths) and @sends_into(paths, area)
  claim @is_put_before(onward.entries, old onward.entries, area, paths)

  targets = @targets_for(paths, area, onward)
  spec (before, fresh) = (onward.entries, targets)
  onward.replace_where(path => area.has(path), targets)

  // A rule that changes nothing would still be multiplied by each merge that's put before it.
  spec spliced = onward.entries
  reduce_within(edit onward, area)
  proof putting_before(self, area, paths, before, fresh, spliced, onward.entries)
}

// Returns rules that send each of `paths` through this table, and then through `onward`. Those
// paths all land in `area`, and no other path gets a rule.
fn Renaming.targets_for(
  self,
  paths: Branches<S>,
  area: Branches<S>,
  onward: Targets<S>,
) -> Map<List<S>, List<S>> {
  proved require @sends_into(paths, area)
  claim has_rules_in(result, paths) and has_rules_at_roots(result, paths)
  claim @sends_on(paths, result, onward.entries)

  // A path can only part from its parent by landing on one of onward's rules, or at a cut. This
  // doesn't call `cuts`, since each rule has its target at hand, and needn't be looked up again.
  var targets = Map<List<S>, List<S>>()
  @pull_back(onward.entries, edit targets, :only(paths, area))

  spec landing = targets
  for from, to in @targets.entries {
    invariant @leads_on(paths, targets, onward.entries)
    invariant every key, _ in landing { targets.has(key) }
    invariant every key, _ in @targets.entries {
      _rest.has(key) or targets.has(key) or not paths.contains(key)
    }

    if paths.has(from) { targets[from] = destination(onward, to) }
  }

  spec named = targets
  for root, is_in in paths.marks.entries {
    invariant @leads_on(paths, targets, onward.entries)
    invariant every key, _ in named { targets.has(key) }
    invariant every key, mark in paths.marks.entries {
      _rest.has(key) or targets.has(key) or not mark
    }

    if is_in and not targets.has(root) { targets[root] = destination(onward, @apply(root)) }
  }

  prove every start: AnyPath<S> {
    if paths.contains(start.segments) and is_cut(self, paths, start.segments) {
      targets.has(start.segments)
    }
  }

  prove every start: AnyPath<S> {
    if paths.contains(start.segments) and onward.entries.has(@moved(start.segments)) {
      targets.has(start.segments)
    }
  } by {
    prove landing.has(start.segments)
  }

  prove every path: AnyPath<S> {
    if paths.contains(path.segments) {
      moved(targets, path.segments) == moved(onward.entries, @moved(path.segments))
    }
  } by {
    sends_path_on(self, paths, targets, onward.entries, path.segments)
  }

  targets
}

// `after` sends `paths` through this table and then through `before`, and in the area it has only
// the rules that they need. Outside it, nothing has changed.
spec fn Renaming.is_put_before(
  self,
  after: Map<List<S>, List<S>>,
  before: Map<List<S>, List<S>>,
  area: Branches<S>,
  paths: Branches<S>,
) -> Bool {
  @sends_on(paths, after, before)
    and (every path: AnyPath<S> {
      area.contains(path.segments) or moved(after, path.segments) == moved(before, path.segments)
    })
    and every from, to in after {
      if area.contains(from) {
        paths.contains(from) and to != inherited(after, from)
      } else {
        before.has(from)
      }
    }
}
