// Follows a tree through a series of steps, and knows which paths could have been in use.
//
// Only the present set of paths is kept. An earlier one is worked out by going back from it, so it
// reflects all that the later steps have said. Each step only rebuilds the part of a set that's in
// its own area.

part of renaming

// The history's versions are 0 to `latest`, and `version` isn't one of them.
pub data NoSuchVersion { version: Int, latest: Int }

NoSuchVersion is Shown {
  fn text(self) -> Text { "there's no version {@version}, only 0 to {@latest}" }
}

// A series of steps. Step 1 leads from version 0 to version 1, and so on.
pub type History<S: Key + Copy + Owned> { steps: List<Step<S>>, present: Branches<S> }

// Of the paths that `moves` sends to one in use, those in `area` were in use just if `allowed` has
// them. It has no path outside `area`.
type Step<S: Key + Copy + Owned> { moves: Renaming<S>, area: Branches<S>, allowed: Branches<S> }

// Returns a history at version 0, with every path in use.
pub fn History.new() -> History<S> { History { steps: [], present: Branches.everything() } }

// Returns the latest version, which is the number of steps.
pub fn History.version(self) -> Int { @steps.size }

// Adds a step that carries paths along, whatever is already at their targets.
pub fn History.add_merge(edit self, take moves: Renaming<S>) {
  area = moves.area()
  allowed = @present.part_in(area)
  @present.replace_in(area, moves.image(allowed))
  @steps.push(Step { moves, area, allowed })
}

// Returns the paths that are in use at a version.
pub fn History.in_use(self, version: Int) -> Branches<S> fails NoSuchVersion {
  @check_version(version)
  @used_at(version)
}

fn History.check_version(self, version: Int) fails NoSuchVersion {
  if not (0 <= version <= @steps.size) { fail NoSuchVersion { version, latest: @steps.size } }
}

fn History.used_at(self, version: Int) -> Branches<S> {
  proved require 0 <= version <= @steps.size

  var used = @present
  for at in reverse version..@steps.size { _ = @steps[at].rewind(edit used) }
  used
}

// Turns the paths in use after the step into those before it. Returns the ones in its area.
fn Step.rewind(self, edit used: Branches<S>) -> Branches<S> {
  before = @moves.preimage(used.part_in(@area)).intersection(@allowed)
  used.replace_in(@area, before)
  before
}
