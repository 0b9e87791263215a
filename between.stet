// Builds the table from one version of a history to another.

part of renaming

// Two paths that were in use at the earlier version first end up in one place at this step, so no
// table can take both of them back.
pub data Meeting<S: Key + Copy + Owned> { first: List<S>, second: List<S>, step: Int }

Meeting<S: Shown> is Shown {
  fn text(self) -> Text { "{@first} and {@second} meet at step {@step}" }
}

// Returns the table that takes each path in use at version `from` to its place at version `to`,
// which may be earlier. Paths that aren't in use get no rule, and just follow their parents.
pub fn History.between(self, from: Int, to: Int) -> Renaming<S> fails NoSuchVersion | Meeting<S> {
  @check_version(from)
  @check_version(to)

  (earlier, later) = (min(from, to), max(from, to))
  var used = @used_at(later), onward = PrefixMap.new(Map<List<S>, List<S>>())
  for at in reverse earlier..later { _ = @steps[at].rewind_table(edit used, edit onward) }

  forward = reduce(onward.entries)
  if from <= to { return forward }

  forward.inverse_within(used) catch Collision(found) {
    fail @meeting(earlier, found.first, found.second)
  }
}

// A set of paths, and rules that send each of those somewhere.
type Layer<S: Key + Copy + Owned> { paths: Branches<S>, targets: Targets<S> }

// Does what `rewind` does, and puts the step in front of `onward`, which has the rules for the
// paths in use. Returns the part of both that's in the step's area.
fn Step.rewind_table(self, edit used: Branches<S>, edit onward: Targets<S>) -> Layer<S> {
  paths = @rewind(edit used)
  targets = @targets_for(paths, onward)
  onward.replace_where(path => @area.has(path), targets)
  Layer { paths, targets: PrefixMap.new(targets) }
}

// Returns rules that send the paths of `before` through this step, and then through `onward`. Those
// paths are all in the step's area, and no other path gets a rule.
fn Step.targets_for(self, before: Branches<S>, onward: Targets<S>) -> Map<List<S>, List<S>> {
  // A path can only part from its parent at a cut, or by landing on one of onward's rules.
  var starts = @moves.cuts(before), holes = @moves.holes()
  for end, _ in onward.entries {
    if @area.has(end) { starts.add_all(@moves.origins_past(edit holes, end)) }
  }

  var targets = Map<List<S>, List<S>>()
  for start in starts {
    if before.has(start) { targets[start] = destination(onward, @moves.apply(start)) }
  }

  targets
}

// Follows two different paths from a version to the step at which they meet, as they have to.
fn History.meeting(self, version: Int, first: [S], second: [S]) -> Meeting<S> {
  proved require 0 <= version

  var one = copy first, other = copy second
  for at in version..@steps.size {
    one = @steps[at].moves.apply(one)
    other = @steps[at].moves.apply(other)
    if one == other { return Meeting { first, second, step: at + 1 } }
  }

  panic("the paths of a collision meet")
}
