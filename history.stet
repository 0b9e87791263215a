// Follows a tree through a series of steps, and knows which paths could have been in use.
//
// A move rules out the paths that would end up at its targets, and so changes what's known of the
// earlier versions. The code and its proofs have four words for that:
// - A path is *reached* at a version if it was in use when that version was the latest.
// - It's *used* there if it's still in use, because no later step has ruled it out. So at the
//   latest version, the two are the same.
// - A step *drops* the reached paths that it rules out. A merge drops none.
// - It *carries* the other reached paths in its area.
//
// Only the present set of paths is stored, and rewind.stet works out the earlier ones from it. Each
// step only rebuilds the part of a set that's in its own area.

part of renaming

// The history's versions are 0 to `latest`, and `version` isn't one of them.
pub data NoSuchVersion { version: Int, latest: Int }

NoSuchVersion is Shown {
  fn text(self) -> Text { "there's no version {@version}, only 0 to {@latest}" }
}

// A series of steps. Step 1 leads from version 0 to version 1, and so on.
pub type History<S: Key + Copy + Owned> {
  steps: List<Step<S>>,
  present: Branches<S>,
  // The present path of each thing that was moved by name, and the number of a step that did it.
  named: PrefixMap<S, Int>,
}
  claim can_rewind_used(@steps) and can_rewind_reached(@steps)
  claim has_reached(@present, @steps)
  claim every path, number in @named.entries { was_named(@steps, number, path) }
  // What was in use when a step moved it by name is never ruled out later.
  claim keeps_named(@steps, @named.entries)

// A table, with what's needed to go back through it.
type Step<S: Key + Copy + Owned> {
  moves: Renaming<S>,
  is_move: Bool,
  // The branches that the rules move paths from or to. The step leaves all other paths alone.
  area: Branches<S>,
  // Going back, a path in the area is in use if it's allowed, and it ends up at one that's in use.
  // - A merge allows just the paths that it carried. Several may end up in one place, so nothing
  //   else could tell which of them were there.
  // - A move allows all of the area that it doesn't rule out, whether or not it was reached. Those
  //   paths never meet, so their places tell which were there, and the set stays as small as the
  //   table.
  allowed: Branches<S>,
  // The reached paths that the step ruled out.
  dropped: Branches<S>,
}
  claim @moves.stays_in(@area) and @area.covers(@allowed)
  claim if @is_move { @moves.spares_no_pair() and @moves.spares_prefixes() }
  claim every path: AnyPath<S> {
    not @is_move
      or @allowed.contains(path.segments)
        == (@area.contains(path.segments) and not @rules_out(path.segments))
  }

// Returns a history at version 0, with every path in use.
pub fn History.new() -> History<S> {
  claim result.version() == 0

  History { steps: [], present: Branches.everything(), named: PrefixMap.new(Map<List<S>, Int>()) }
}

// Returns the latest version, which is the number of steps.
pub fn History.version(self) -> Int { @steps.size }

// Adds a step that carries paths along, whatever is already at their targets.
pub fn History.add_merge(edit self, take moves: Renaming<S>) {
  claim @adds(old self, old moves, is_move: false)

  area = moves.area()
  carried = @present.intersection(area)
  @add(Step { moves, is_move: false, area, allowed: carried, dropped: Branches.nothing() }, carried)
}

// Adds a step which also says that each rule's target branch was free. That rules out any path that
// would end up in one, unless the rule with the longest target there carries it. A ruled-out path
// never existed, so whatever led to it goes out of use at the earlier versions too.
//
// A move that's refused changes nothing. It gets the first of these failures that applies.
pub fn History.add_move(edit self, take moves: Renaming<S>)
    fails SharedTarget<S> | UnusedBranch<S> | TargetTaken<S> {
  spec is_shared = (old moves).shares_a_target()
  spec is_unused = (old self).lacks_a_branch(old moves)
  spec is_taken = (old self).would_lose_named(old moves)

  claim fails == (is_shared or is_unused or is_taken)
  claim if fails SharedTarget(found) { (old moves).shows_shared(found) }
  claim if fails UnusedBranch(found) { not is_shared and @lacks_branch(old moves, found.prefix) }
  claim if fails TargetTaken(found) {
    not is_shared
      and not is_unused
      and @moved_by_name(found.step, found.path)
      and (old moves).rules_out(found.path)
  }

  claim if succeeds { @adds(old self, old moves, is_move: true) } else { identical(self, old self) }

  back = moves.reversed_rules()
  area = moves.area()
  reached = @present.intersection(area)
  proof branches_lie_in_area(self, moves, area, reached)
  if moves.unused_prefix(reached) is some(prefix) { fail UnusedBranch { prefix } }

  ruled_out = moves.ruled_out(back)
  for path, step in @named.entries {
    if ruled_out.has(path) { fail TargetTaken { path, step } }
  }

  allowed = area.difference(ruled_out)
  proof spared_paths_never_meet(moves, back.entries)
  (carried, dropped) = (reached.difference(ruled_out), reached.intersection(ruled_out))
  @add(Step { moves, is_move: true, area, allowed, dropped }, carried)
}

// Adds a step, given the paths that it carries.
fn History.add(edit self, take step: Step<S>, carried: Branches<S>) {
  proved require step.fits(@present, carried)
  proved require every path, _ in @named.entries { not step.rules_out(path) }
  claim identical(@steps, old @steps + [old step])

  var named = Map<List<S>, Int>()
  for path, number in @named.entries {
    invariant every end, given in named {
      step.area.contains(end) and step.carries_name(@named.entries, end, given)
    }

    if step.area.has(path) { named[step.moves.apply(path)] = number }
  }

  for from, to in step.moves.targets.entries {
    invariant every start, _ in @named.entries {
      not step.area.contains(start) or named.has(step.moves.moved(start))
    }

    if carried.has(from) { named[to] = @steps.size + 1 }
  }

  spec earlier = @named.entries
  @named.replace_where(path => step.area.has(path), named)
  proof naming_after_a_step(@steps, step, @present, earlier, @named.entries)

  spec before = @present
  @present.replace_in(step.area, step.image(carried))
  proof adding_a_step(@steps, step, before, carried, @present)
  proof remembering_a_step(@steps, step, before, carried)
  @steps.push(step)
}

fn History.check_version(self, version: Int) fails NoSuchVersion {
  if not (0 <= version <= @steps.size) { fail NoSuchVersion { version, latest: @steps.size } }
}

// Returns the places where some of the allowed paths end up.
fn Step.image(self, set: Branches<S>) -> Branches<S> {
  proved require @allowed.covers(set)
  claim every end: AnyPath<S> {
    result.contains(end.segments) == @moves.reaches(set, end.segments)
  }

  if @is_move { @moves.image_apart(set) } else { @moves.image(set) }
}

// The claims are written in terms of these definitions, which are never compiled.

pub spec fn History.has_version(self, version: Int) -> Bool { 0 <= version <= @steps.size }

// This history is the earlier one, with one more step.
pub spec fn History.adds(self, earlier: History<S>, moves: Renaming<S>, is_move: Bool) -> Bool {
  @steps.last() is some(step)
    and identical(@steps, earlier.steps + [step])
    and identical(step.moves, moves)
    and step.is_move == is_move
}

// The path is in use at the version.
pub spec fn History.uses(self, version: Int, path: [S]) -> Bool { is_used(@steps, version, path) }

// Where the steps take a path from one version to a later one.
pub spec fn History.followed(self, from: Int, to: Int, path: [S]) -> [S] {
  followed(@steps, from, to, path)
}

// At the version, `name` was in use for what's now at `path`.
pub spec fn History.held(self, path: [S], version: Int, name: [S]) -> Bool {
  @uses(version, name) and @followed(version, @steps.size, name) == path
}

// What's now at `path` was in use just before the step with this number, and was a rule's prefix.
pub spec fn History.moved_by_name(self, number: Int, path: [S]) -> Bool {
  was_named(@steps, number, path)
}

// The table has a rule for the prefix, and no path in its branch is in use now.
pub spec fn History.lacks_branch(self, moves: Renaming<S>, prefix: [S]) -> Bool {
  moves.targets.entries.has(prefix) and every path: AnyPath<S> {
    not (prefix.is_prefix_of(path.segments) and @uses(@steps.size, path.segments))
  }
}

pub spec fn History.lacks_a_branch(self, moves: Renaming<S>) -> Bool {
  any from, _ in moves.targets.entries { @lacks_branch(moves, from) }
}

pub spec fn History.would_lose_named(self, moves: Renaming<S>) -> Bool {
  any number in 1..=@steps.size {
    any path: AnyPath<S> {
      @moved_by_name(number, path.segments) and moves.rules_out(path.segments)
    }
  }
}

pub spec fn History.has_no_merges(self) -> Bool {
  every step in @steps { step.is_move }
}

// The number of rules that all the steps have together.
pub spec fn History.rule_total(self) -> Int { @steps.sum(step => step.moves.targets.entries.size) }

spec fn is_used<S: Key + Copy + Owned>(steps: [Step<S>], version: Int, path: [S]) -> Bool {
  is_reached(steps, version, path) and survives(steps, version, path)
}

// Some path of version 0 leads here, and isn't ruled out on the way.
spec fn is_reached<S: Key + Copy + Owned>(steps: [Step<S>], version: Int, path: [S]) -> Bool {
  opaque

  any start: AnyPath<S> {
    followed(steps, 0, version, start.segments) == path and lasts(steps, version, start.segments)
  }
}

spec fn followed<S: Key + Copy + Owned>(steps: [Step<S>], from: Int, to: Int, path: [S]) -> [S] {
  decreases to

  if not (0 <= from < to <= steps.size) { return path }
  steps[to - 1].moves.moved(followed(steps, from, to - 1, path))
}

// No step before the version rules out what this path of version 0 has become by then.
spec fn lasts<S: Key + Copy + Owned>(steps: [Step<S>], version: Int, start: [S]) -> Bool {
  decreases version

  if not (0 < version <= steps.size) { return true }
  lasts(steps, version - 1, start)
    and not steps[version - 1].rules_out(followed(steps, 0, version - 1, start))
}

// No step after the version rules out what this path has become by then.
spec fn survives<S: Key + Copy + Owned>(steps: [Step<S>], version: Int, path: [S]) -> Bool {
  decreases steps.size - version

  if version < 0 or version >= steps.size { return true }
  not steps[version].rules_out(path)
    and survives(steps, version + 1, steps[version].moves.moved(path))
}

spec fn was_named<S: Key + Copy + Owned>(steps: [Step<S>], number: Int, path: [S]) -> Bool {
  1 <= number <= steps.size and any from, _ in steps[number - 1].moves.targets.entries {
    is_used(steps, number - 1, from) and followed(steps, number - 1, steps.size, from) == path
  }
}

spec fn Step.rules_out(self, path: [S]) -> Bool { @is_move and @moves.rules_out(path) }

spec fn Step.takes(self, start: [S], end: [S]) -> Bool {
  @moves.moved(start) == end and not @rules_out(start)
}
