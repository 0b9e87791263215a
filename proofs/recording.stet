// Why a history's present set is right, and why going back from it gives the earlier ones.

part of renaming

spec fn has_reached<S: Key + Copy + Owned>(present: Branches<S>, steps: [Step<S>]) -> Bool {
  every path: AnyPath<S> {
    present.contains(path.segments) == is_reached(steps, steps.size, path.segments)
  }
}

spec fn are_used<S: Key + Copy + Owned>(used: Branches<S>, steps: [Step<S>], version: Int) -> Bool {
  every path: AnyPath<S> {
    used.contains(path.segments) == is_used(steps, version, path.segments)
  }
}

spec fn are_reached<S: Key + Copy + Owned>(
  set: Branches<S>,
  steps: [Step<S>],
  version: Int,
) -> Bool {
  every path: AnyPath<S> {
    set.contains(path.segments) == is_reached(steps, version, path.segments)
  }
}

// The set has the paths in the step's area that it found in use, and didn't rule out.
spec fn are_carried<S: Key + Copy + Owned>(set: Branches<S>, steps: [Step<S>], at: Int) -> Bool {
  0 <= at < steps.size and every path: AnyPath<S> {
    set.contains(path.segments)
      == (steps[at].area.contains(path.segments)
        and is_reached(steps, at, path.segments)
        and not steps[at].rules_out(path.segments))
  }
}

// The step has kept what it found at this path, if going back from the next version can't tell.
spec fn is_remembered<S: Key + Copy + Owned>(steps: [Step<S>], at: Int, path: [S]) -> Bool {
  0 <= at < steps.size
    and steps[at].dropped.contains(path)
      == (is_reached(steps, at, path) and steps[at].rules_out(path))
    and (steps[at].is_move
      or steps[at].allowed.contains(path)
        == (is_reached(steps, at, path) and steps[at].area.contains(path)))
}

spec fn can_rewind_reached<S: Key + Copy + Owned>(steps: [Step<S>]) -> Bool {
  every at in 0..steps.size {
    every path: AnyPath<S> { is_remembered(steps, at, path.segments) }
  }
}

spec fn Step.admits(self, path: [S]) -> Bool { @allowed.contains(path) or not @area.contains(path) }

// If the path's place is reached, the step's record says whether that's by way of this path.
spec fn is_recorded<S: Key + Copy + Owned>(steps: [Step<S>], at: Int, path: [S]) -> Bool {
  0 <= at < steps.size
    and (not is_reached(steps, at + 1, steps[at].moves.moved(path))
      or steps[at].admits(path) == (is_reached(steps, at, path) and not steps[at].rules_out(path)))
}

spec fn can_rewind_used<S: Key + Copy + Owned>(steps: [Step<S>]) -> Bool {
  every at in 0..steps.size {
    every path: AnyPath<S> { is_recorded(steps, at, path.segments) }
  }
}

// `carried` has the present paths in the step's area that it doesn't rule out. The step allows just
// those, or if it's a move, all that it doesn't rule out.
spec fn Step.fits(self, present: Branches<S>, carried: Branches<S>) -> Bool {
  every path: AnyPath<S> {
    is_spared = @area.contains(path.segments) and not @rules_out(path.segments)
    carried.contains(path.segments) == (is_spared and present.contains(path.segments))
      and @allowed.contains(path.segments)
        == (is_spared and (@is_move or present.contains(path.segments)))
      and @dropped.contains(path.segments)
        == (present.contains(path.segments) and @rules_out(path.segments))
  }
}

proof fn step_keeps_to_area<S: Key + Copy + Owned>(step: Step<S>, path: [S]) {
  claim step.area.contains(step.moves.moved(path)) == step.area.contains(path)
  claim if not step.area.contains(path) { step.takes(path, path) }

  if not step.area.contains(path) { only_rules_out_in_area(step.moves, step.area, path) }
}

proof fn reaching_a_place<S: Key + Copy + Owned>(steps: [Step<S>], at: Int, path: [S]) {
  require 0 <= at < steps.size, is_reached(steps, at, path), not steps[at].rules_out(path)
  claim is_reached(steps, at + 1, steps[at].moves.moved(path))
}

proof fn reached_as_before<S: Key + Copy + Owned>(steps: [Step<S>], step: Step<S>, version: Int) {
  require 0 <= version <= steps.size
  claim every path: AnyPath<S> {
    is_reached(steps + [step], version, path.segments) == is_reached(steps, version, path.segments)
  }
}

// What's reached after one more step is what that step takes there.
proof fn reached_by_last_step<S: Key + Copy + Owned>(
  steps: [Step<S>],
  step: Step<S>,
  before: Branches<S>,
  end: [S],
) {
  require has_reached(before, steps)
  claim is_reached(steps + [step], steps.size + 1, end) == any path: AnyPath<S> {
    step.takes(path.segments, end) and before.contains(path.segments)
  }

  reached_as_before(steps, step, steps.size)
}

proof fn adding_a_step<S: Key + Copy + Owned>(
  steps: [Step<S>],
  step: Step<S>,
  before: Branches<S>,
  carried: Branches<S>,
  after: Branches<S>,
) {
  require can_rewind_used(steps), has_reached(before, steps), step.fits(before, carried)
  require every end: AnyPath<S> {
    after.contains(end.segments)
      == if step.area.contains(end.segments) {
        step.moves.reaches(carried, end.segments)
      } else {
        before.contains(end.segments)
      }
  }

  claim can_rewind_used(steps + [step]) and has_reached(after, steps + [step])

  longer = steps + [step]
  reached_as_before(steps, step, steps.size)
  prove every path: AnyPath<S> {
    step.area.contains(step.moves.moved(path.segments)) == step.area.contains(path.segments)
      and (step.area.contains(path.segments) or step.takes(path.segments, path.segments))
  } by {
    step_keeps_to_area(step, path.segments)
  }

  prove every end: AnyPath<S> {
    after.contains(end.segments) == is_reached(longer, longer.size, end.segments)
  } by {
    reached_by_last_step(steps, step, before, end.segments)
  }

  prove every path: AnyPath<S> { is_recorded(longer, steps.size, path.segments) }

  prove every at in 0..steps.size {
    every path: AnyPath<S> { is_recorded(longer, at, path.segments) }
  } by {
    recorded_as_before(steps, step, at)
  }
}

proof fn recorded_as_before<S: Key + Copy + Owned>(steps: [Step<S>], step: Step<S>, at: Int) {
  require can_rewind_used(steps), 0 <= at < steps.size
  claim every path: AnyPath<S> { is_recorded(steps + [step], at, path.segments) } by {
    reached_as_before(steps, step, at)
    end = AnyPath { segments: steps[at].moves.moved(path.segments) }
    prove is_reached(steps + [step], at + 1, end.segments)
      == is_reached(steps, at + 1, end.segments)
  }
}

proof fn rewinding_a_path<S: Key + Copy + Owned>(steps: [Step<S>], at: Int, path: [S]) {
  require can_rewind_used(steps), 0 <= at < steps.size
  claim is_used(steps, at, path)
    == (steps[at].admits(path) and is_used(steps, at + 1, steps[at].moves.moved(path)))
}

proof fn all_start_out_reached<S: Key + Copy + Owned>(steps: [Step<S>]) {
  claim every path: AnyPath<S> { is_reached(steps, 0, path.segments) }
}

proof fn remembering_a_step<S: Key + Copy + Owned>(
  steps: [Step<S>],
  step: Step<S>,
  before: Branches<S>,
  carried: Branches<S>,
) {
  require can_rewind_reached(steps), has_reached(before, steps), step.fits(before, carried)
  claim can_rewind_reached(steps + [step])

  prove every at in 0..steps.size {
    every path: AnyPath<S> { is_remembered(steps + [step], at, path.segments) }
  } by {
    reached_as_before(steps, step, at)
  }

  reached_as_before(steps, step, steps.size)
}

// Outside its area, a step reaches what it found. Inside, it allows the paths that it carried.
proof fn carrying_a_path<S: Key + Copy + Owned>(history: History<S>, at: Int, path: [S]) {
  require 0 <= at < history.steps.size

  spec (steps, step) = (history.steps, history.steps[at])
  spec is_carried = is_reached(steps, at, path) and not step.rules_out(path)
  claim is_carried == (step.admits(path) and is_reached(steps, at + 1, step.moves.moved(path)))
  claim step.area.contains(step.moves.moved(path)) == step.area.contains(path)
  claim step.area.contains(path) or step.takes(path, path)
  claim is_remembered(steps, at, path)

  step_keeps_to_area(step, path)
  if is_carried { reaching_a_place(steps, at, path) }
}

proof fn rewinding_the_used<S: Key + Copy + Owned>(
  history: History<S>,
  at: Int,
  after: Branches<S>,
  carried: Branches<S>,
) {
  require 0 <= at < history.steps.size, are_used(after, history.steps, at + 1)

  spec (steps, step) = (history.steps, history.steps[at])

  require every path: AnyPath<S> {
    carried.contains(path.segments)
      == (step.allowed.contains(path.segments) and after.contains(step.moves.moved(path.segments)))
  }

  claim every path: AnyPath<S> {
    is_used(steps, at, path.segments)
      == if step.area.contains(path.segments) {
        carried.contains(path.segments)
      } else {
        after.contains(path.segments)
      }
  } by {
    rewinding_a_path(steps, at, path.segments)
  }
}

proof fn rewinding_the_reached<S: Key + Copy + Owned>(
  history: History<S>,
  at: Int,
  after: Branches<S>,
  carried: Branches<S>,
) {
  require 0 <= at < history.steps.size, are_reached(after, history.steps, at + 1)

  spec (steps, step) = (history.steps, history.steps[at])

  require every path: AnyPath<S> {
    carried.contains(path.segments)
      == (step.allowed.contains(path.segments)
        and (not step.is_move or after.contains(step.moves.moved(path.segments))))
  }

  claim are_carried(carried, steps, at) and step.area.covers(step.dropped)
  claim every path: AnyPath<S> {
    is_reached(steps, at, path.segments)
      == if step.area.contains(path.segments) {
        carried.contains(path.segments) or step.dropped.contains(path.segments)
      } else {
        after.contains(path.segments)
      }
  } by {
    carrying_a_path(history, at, path.segments)
  }
}
