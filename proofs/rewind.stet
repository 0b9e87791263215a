// For rewind.stet: why going back gives a version's used or reached paths, and a path's names.

part of renaming

proof fn rewinding_a_path<S: Key + Copy + Owned>(steps: [Step<S>], at: Int, path: [S]) {
  require can_rewind_used(steps), 0 <= at < steps.size
  claim is_used(steps, at, path)
    == (steps[at].admits(path) and is_used(steps, at + 1, steps[at].moves.moved(path)))
}

// Outside its area, a step reaches what it found. Inside, it allows the paths that it carried.
proof fn carrying_a_path<S: Key + Copy + Owned>(history: History<S>, at: Int, path: [S]) {
  require 0 <= at < history.steps.size

  spec (steps, step) = (history.steps, history.steps[at])
  spec is_carried = is_reached(steps, at, path) and not step.rules_out(path)
  claim is_carried == (step.admits(path) and is_reached(steps, at + 1, step.moves.moved(path)))
  claim step.area.contains(step.moves.moved(path)) == step.area.contains(path)
  claim step.area.contains(path) or step.takes(path, path)
  claim is_remembered(steps, at, path)

  step_keeps_to_area(step, path)
  if is_carried { reaching_a_place(steps, at, path) }
}

proof fn rewinding_the_used<S: Key + Copy + Owned>(
  history: History<S>,
  at: Int,
  after: Branches<S>,
  carried: Branches<S>,
) {
  require 0 <= at < history.steps.size, are_used(after, history.steps, at + 1)

  spec (steps, step) = (history.steps, history.steps[at])

  require every path: AnyPath<S> {
    carried.contains(path.segments)
      == (step.allowed.contains(path.segments) and after.contains(step.moves.moved(path.segments)))
  }

  claim every path: AnyPath<S> {
    is_used(steps, at, path.segments)
      == if step.area.contains(path.segments) {
        carried.contains(path.segments)
      } else {
        after.contains(path.segments)
      }
  } by {
    rewinding_a_path(steps, at, path.segments)
  }
}

proof fn rewinding_the_reached<S: Key + Copy + Owned>(
  history: History<S>,
  at: Int,
  after: Branches<S>,
  carried: Branches<S>,
) {
  require 0 <= at < history.steps.size, are_reached(after, history.steps, at + 1)

  spec (steps, step) = (history.steps, history.steps[at])

  require every path: AnyPath<S> {
    carried.contains(path.segments)
      == (step.allowed.contains(path.segments)
        and (not step.is_move or after.contains(step.moves.moved(path.segments))))
  }

  claim are_carried(carried, steps, at) and step.area.covers(step.dropped)
  claim every path: AnyPath<S> {
    is_reached(steps, at, path.segments)
      == if step.area.contains(path.segments) {
        carried.contains(path.segments) or step.dropped.contains(path.segments)
      } else {
        after.contains(path.segments)
      }
  } by {
    carrying_a_path(history, at, path.segments)
  }
}

proof fn only_used_paths_have_names<S: Key + Copy + Owned>(history: History<S>, path: [S]) {
  claim history.present.contains(path) == history.uses(history.steps.size, path)
  claim every version in 0..=history.steps.size {
    every name: AnyPath<S> {
      if history.held(path, version, name.segments) { history.uses(history.steps.size, path) }
    }
  }

  prove every version in 0..=history.steps.size {
    every name: AnyPath<S> {
      if history.held(path, version, name.segments) { history.uses(history.steps.size, path) }
    }
  } by {
    staying_in_use(history.steps, version, history.steps.size, name.segments)
  }
}

spec fn History.are_holders(self, names: Set<List<S>>, path: [S], version: Int) -> Bool {
  every name: AnyPath<S> {
    names.has(name.segments) == @held(path, version, name.segments)
  }
}

spec fn Step.are_admitted_origins(self, starts: Set<List<S>>, ends: Set<List<S>>) -> Bool {
  every start: AnyPath<S> {
    starts.has(start.segments)
      == (@admits(start.segments) and ends.has(@moves.moved(start.segments)))
  }
}

proof fn rewinding_holders<S: Key + Copy + Owned>(
  history: History<S>,
  path: [S],
  at: Int,
  ends: Set<List<S>>,
  starts: Set<List<S>>,
) {
  require 0 <= at < history.steps.size, history.are_holders(ends, path, at + 1)
  require history.steps[at].are_admitted_origins(starts, ends)
  claim history.are_holders(starts, path, at)

  prove every name: AnyPath<S> {
    starts.has(name.segments) == history.held(path, at, name.segments)
  } by {
    rewinding_a_path(history.steps, at, name.segments)
    following_from_the_front(history.steps, at, history.steps.size, name.segments)
  }
}
