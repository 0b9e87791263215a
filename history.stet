// Follows a tree through a series of steps, and knows which paths could have been in use.
//
// Only the present set of paths is kept. An earlier one is worked out by going back from it, so it
// reflects all that the later steps have said. Each step only rebuilds the part of a set that's in
// its own area.

part of renaming

// The history's versions are 0 to `latest`, and `version` isn't one of them.
pub data NoSuchVersion { version: Int, latest: Int }

NoSuchVersion is Shown {
  fn text(self) -> Text { "there's no version {@version}, only 0 to {@latest}" }
}

// A series of steps. Step 1 leads from version 0 to version 1, and so on.
pub type History<S: Key + Copy + Owned> {
  steps: List<Step<S>>,
  present: Branches<S>,
  // The present path of each thing that was moved by name, and the number of a step that did it.
  named: PrefixMap<S, Int>,
}

// Of the paths that `moves` sends to one in use, those in `area` were in use just if `allowed` has
// them. It has no path outside `area`.
type Step<S: Key + Copy + Owned> { moves: Renaming<S>, area: Branches<S>, allowed: Branches<S> }

// Returns a history at version 0, with every path in use.
pub fn History.new() -> History<S> {
  History { steps: [], present: Branches.everything(), named: PrefixMap.new(Map<List<S>, Int>()) }
}

// Returns the latest version, which is the number of steps.
pub fn History.version(self) -> Int { @steps.size }

// Adds a step that carries paths along, whatever is already at their targets.
pub fn History.add_merge(edit self, take moves: Renaming<S>) {
  area = moves.area()
  used = @present.part_in(area)
  @add(Step { moves, area, allowed: used }, used)
}

// Adds a step which also says that each rule's target branch was free. That rules out any path that
// would end up in one, unless the rule with the longest target there carries it. A ruled-out path
// never existed, so whatever led to it goes out of use at the earlier versions too.
//
// A move that's refused changes nothing. It gets the first of these failures that applies.
pub fn History.add_move(edit self, take moves: Renaming<S>)
    fails SharedTarget<S> | UnusedBranch<S> | TargetTaken<S> {
  back = moves.reversed_rules()
  area = moves.area()
  used = @present.part_in(area)
  if moves.unused_prefix(used) is some(prefix) { fail UnusedBranch { prefix } }

  lost = moves.ruled_out(back)
  for path, step in @named.entries {
    if lost.has(path) { fail TargetTaken { path, step } }
  }

  // The paths that are left never meet, so going back needs no record of which were in use.
  allowed = area.difference(lost)
  @add(Step { moves, area, allowed }, used.difference(lost))
}

// Adds a step, given the paths in its area that are in use and that it doesn't rule out.
fn History.add(edit self, take step: Step<S>, used: Branches<S>) {
  var named = Map<List<S>, Int>()
  for path, number in @named.entries {
    if step.area.has(path) { named[step.moves.apply(path)] = number }
  }

  for from, to in step.moves.targets.entries {
    if used.has(from) { named[to] = @steps.size + 1 }
  }

  @named.replace_where(path => step.area.has(path), named)
  @present.replace_in(step.area, step.moves.image(used))
  @steps.push(step)
}

// Returns the paths that are in use at a version.
pub fn History.in_use(self, version: Int) -> Branches<S> fails NoSuchVersion {
  @check_version(version)
  @used_at(version)
}

// Returns all the names that a present path has had, with its own. One that isn't in use has none.
pub fn History.names(self, path: [S]) -> Set<List<S>> {
  if not @present.has(path) { return Set() }

  var holders = Set.of([copy path]), found = holders
  for at in reverse 0..@steps.size {
    holders = @steps[at].used_origins(holders)
    found.add_all(holders)
  }

  found
}

fn History.check_version(self, version: Int) fails NoSuchVersion {
  if not (0 <= version <= @steps.size) { fail NoSuchVersion { version, latest: @steps.size } }
}

fn History.used_at(self, version: Int) -> Branches<S> {
  proved require 0 <= version <= @steps.size

  var used = @present
  for at in reverse version..@steps.size { _ = @steps[at].rewind(edit used) }
  used
}

// Turns the paths in use after the step into those before it. Returns the ones in its area.
fn Step.rewind(self, edit used: Branches<S>) -> Branches<S> {
  before = @moves.preimage(used.part_in(@area)).intersection(@allowed)
  used.replace_in(@area, before)
  before
}

// Returns the paths in use before the step that it sends to `ends`, which are in use after it.
fn Step.used_origins(self, ends: Set<List<S>>) -> Set<List<S>> {
  var starts = Set<List<S>>()
  for end in ends {
    if @area.has(end) {
      starts.add_all(@moves.origins(end).filter(start => @allowed.has(start)))
    } else {
      starts.add(end)
    }
  }

  starts
}
