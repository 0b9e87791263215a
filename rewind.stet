// Works out a history's past, by going back from the present one step at a time.
//
// Each way of going back asks a step which of its allowed paths end up in what's been found so far.
// They differ in what they take along. history.stet explains "used", "reached" and "carried".
// - `in_use` takes the used paths. A merge gives each of their marks to all of its sources, so the
//   set can double at every step.
// - `between` takes the reached paths, and for a forward table its rules too (between.stet). Each
//   merge has recorded which paths it found, so that set never doubles.
// - `names` takes only the paths that lead to one present path.
// - The forwarding tables take rules and used paths, but through a merge they only take those that
//   lead from a former name (layers.stet).

part of renaming

// Which of a version's paths to work out.
type View = used | reached

// Returns the paths that are in use at a version.
pub fn History.in_use(self, version: Int) -> Branches<S> fails NoSuchVersion {
  claim fails == not @has_version(version)
  claim if succeeds {
    every path: AnyPath<S> {
      result.contains(path.segments) == @uses(version, path.segments)
    }
  }

  @check_version(version)
  @paths_at(version, :used)
}

// Returns all the names that a present path has had, with its own. One that isn't in use has none.
pub fn History.names(self, path: [S]) -> Set<List<S>> {
  claim every name: AnyPath<S> {
    result.has(name.segments)
      == any version in 0..=@version() { @held(path, version, name.segments) }
  }

  // So there are no names exactly when the path isn't in use.
  claim result.has(path) == @uses(@version(), path) and (result.has(path) or result.is_empty())

  proof only_used_paths_have_names(self, path)
  if not @present.has(path) { return Set() }

  var holders = Set.of([copy path]), found = holders
  for at in reverse 0..@steps.size {
    invariant every name: AnyPath<S> {
      found.has(name.segments)
        == any version in at..=@version() { @held(path, version, name.segments) }
    }

    spec ends = holders
    holders = @steps[at].used_origins(holders)
    proof rewinding_holders(self, path, at, ends, holders)
    found.add_all(holders)
  }

  found
}

// Returns a version's used or reached paths.
fn History.paths_at(self, version: Int, view: View) -> Branches<S> {
  proved require 0 <= version <= @steps.size
  claim @are_paths_at(result, version, view)

  proof all_start_out_reached(@steps)
  if view is :reached and version == 0 { return Branches.everything() }

  var paths = @present
  for at in reverse version..@steps.size {
    invariant @are_paths_at(paths, at, view)

    step = @steps[at]
    carried = step.carried_into(paths, view)
    match view {
      :used => {
        proof rewinding_the_used(self, at, paths, carried)
        paths.replace_in(step.area, carried)
      }

      :reached => {
        proof rewinding_the_reached(self, at, paths, carried)
        paths.replace_in(step.area, carried.union(step.dropped))
      }
    }
  }

  paths
}

// Returns the paths that the step carried into `after`, which has the next version's paths.
fn Step.carried_into(self, after: Branches<S>, view: View) -> Branches<S> {
  claim every path: AnyPath<S> {
    result.contains(path.segments)
      == (@allowed.contains(path.segments)
        and ((view is :reached and not @is_move) or after.contains(@moves.moved(path.segments))))
  }

  // A merge allows just what it carried, and all of that ends up at a reached path.
  if view is :reached and not @is_move { return @allowed }
  @moves.preimage_within(after, @area, @allowed)
}

// Returns the paths in use before the step that it sends to `ends`, which are in use after it.
fn Step.used_origins(self, ends: Set<List<S>>) -> Set<List<S>> {
  claim @are_admitted_origins(result, ends)

  var starts = Set<List<S>>()
  for end in ends {
    invariant every start: AnyPath<S> {
      place = @moves.moved(start.segments)
      starts.has(start.segments)
        == (@admits(start.segments) and ends.has(place) and not _rest.has(place))
    }

    if not @area.has(end) {
      starts.add(end)
      continue
    }

    spec before = starts
    origins = @moves.origins(end)
    for origin in origins {
      invariant every start: AnyPath<S> {
        is_done = origins.has(start.segments) and not _rest.has(start.segments)
        starts.has(start.segments)
          == (before.has(start.segments) or (is_done and @allowed.contains(start.segments)))
      }

      if @allowed.has(origin) { starts.add(origin) }
    }
  }

  starts
}

spec fn History.are_paths_at(self, paths: Branches<S>, version: Int, view: View) -> Bool {
  match view {
    :used => are_used(paths, @steps, version)
    :reached => are_reached(paths, @steps, version)
  }
}
