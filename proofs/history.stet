// For adding a step in history.stet: why the present set stays right, why each step records enough
// to go back through it, and why nothing that was moved by name is ever ruled out.

part of renaming

// The step has recorded what it found at this path, if going back from the next version can't tell.
spec fn is_remembered<S: Key + Copy + Owned>(steps: [Step<S>], at: Int, path: [S]) -> Bool {
  0 <= at < steps.size
    and steps[at].dropped.contains(path)
      == (is_reached(steps, at, path) and steps[at].rules_out(path))
    and (steps[at].is_move
      or steps[at].allowed.contains(path)
        == (is_reached(steps, at, path) and steps[at].area.contains(path)))
}

spec fn can_rewind_reached<S: Key + Copy + Owned>(steps: [Step<S>]) -> Bool {
  every at in 0..steps.size {
    every path: AnyPath<S> { is_remembered(steps, at, path.segments) }
  }
}

// If the path's place is reached, the step's record says whether that's by way of this path.
spec fn is_recorded<S: Key + Copy + Owned>(steps: [Step<S>], at: Int, path: [S]) -> Bool {
  0 <= at < steps.size
    and (not is_reached(steps, at + 1, steps[at].moves.moved(path))
      or steps[at].admits(path) == (is_reached(steps, at, path) and not steps[at].rules_out(path)))
}

spec fn can_rewind_used<S: Key + Copy + Owned>(steps: [Step<S>]) -> Bool {
  every at in 0..steps.size {
    every path: AnyPath<S> { is_recorded(steps, at, path.segments) }
  }
}

// `carried` has the present paths in the step's area that it doesn't rule out. The step allows just
// those, or if it's a move, all that it doesn't rule out.
spec fn Step.fits(self, present: Branches<S>, carried: Branches<S>) -> Bool {
  every path: AnyPath<S> {
    is_spared = @area.contains(path.segments) and not @rules_out(path.segments)
    carried.contains(path.segments) == (is_spared and present.contains(path.segments))
      and @allowed.contains(path.segments)
        == (is_spared and (@is_move or present.contains(path.segments)))
      and @dropped.contains(path.segments)
        == (present.contains(path.segments) and @rules_out(path.segments))
  }
}

proof fn reached_as_before<S: Key + Copy + Owned>(steps: [Step<S>], step: Step<S>, version: Int) {
  require 0 <= version <= steps.size
  claim every path: AnyPath<S> {
    is_reached(steps + [step], version, path.segments) == is_reached(steps, version, path.segments)
  }
}

// What's reached after one more step is what that step takes there.
proof fn reached_by_last_step<S: Key + Copy + Owned>(
  steps: [Step<S>],
  step: Step<S>,
  before: Branches<S>,
  end: [S],
) {
  require has_reached(before, steps)
  claim is_reached(steps + [step], steps.size + 1, end) == any path: AnyPath<S> {
    step.takes(path.segments, end) and before.contains(path.segments)
  }

  reached_as_before(steps, step, steps.size)
}

proof fn adding_a_step<S: Key + Copy + Owned>(
  steps: [Step<S>],
  step: Step<S>,
  before: Branches<S>,
  carried: Branches<S>,
  after: Branches<S>,
) {
  require can_rewind_used(steps), has_reached(before, steps), step.fits(before, carried)
  require every end: AnyPath<S> {
    after.contains(end.segments)
      == if step.area.contains(end.segments) {
        step.moves.reaches(carried, end.segments)
      } else {
        before.contains(end.segments)
      }
  }

  claim can_rewind_used(steps + [step]) and has_reached(after, steps + [step])

  longer = steps + [step]
  reached_as_before(steps, step, steps.size)
  prove every path: AnyPath<S> {
    step.area.contains(step.moves.moved(path.segments)) == step.area.contains(path.segments)
      and (step.area.contains(path.segments) or step.takes(path.segments, path.segments))
  } by {
    step_keeps_to_area(step, path.segments)
  }

  prove every end: AnyPath<S> {
    after.contains(end.segments) == is_reached(longer, longer.size, end.segments)
  } by {
    reached_by_last_step(steps, step, before, end.segments)
  }

  prove every path: AnyPath<S> { is_recorded(longer, steps.size, path.segments) }

  prove every at in 0..steps.size {
    every path: AnyPath<S> { is_recorded(longer, at, path.segments) }
  } by {
    recorded_as_before(steps, step, at)
  }
}

proof fn recorded_as_before<S: Key + Copy + Owned>(steps: [Step<S>], step: Step<S>, at: Int) {
  require can_rewind_used(steps), 0 <= at < steps.size
  claim every path: AnyPath<S> { is_recorded(steps + [step], at, path.segments) } by {
    reached_as_before(steps, step, at)
    end = AnyPath { segments: steps[at].moves.moved(path.segments) }
    prove is_reached(steps + [step], at + 1, end.segments)
      == is_reached(steps, at + 1, end.segments)
  }
}

proof fn remembering_a_step<S: Key + Copy + Owned>(
  steps: [Step<S>],
  step: Step<S>,
  before: Branches<S>,
  carried: Branches<S>,
) {
  require can_rewind_reached(steps), has_reached(before, steps), step.fits(before, carried)
  claim can_rewind_reached(steps + [step])

  prove every at in 0..steps.size {
    every path: AnyPath<S> { is_remembered(steps + [step], at, path.segments) }
  } by {
    reached_as_before(steps, step, at)
  }

  reached_as_before(steps, step, steps.size)
}

proof fn branches_lie_in_area<S: Key + Copy + Owned>(
  history: History<S>,
  moves: Renaming<S>,
  area: Branches<S>,
  used: Branches<S>,
) {
  require moves.stays_in(area)
  require every path: AnyPath<S> {
    used.contains(path.segments)
      == (history.present.contains(path.segments) and area.contains(path.segments))
  }

  claim every from, _ in moves.targets.entries {
    history.lacks_branch(moves, from) == has_none_below(used, from)
  } by {
    prove every path: AnyPath<S> {
      if from.is_prefix_of(path.segments) {
        used.contains(path.segments) == history.uses(history.steps.size, path.segments)
      }
    } by {
      area_has_branch(area, from, path.segments)
    }
  }
}

// Each rule's prefix that had been reached is still in use, and `named` has its present path.
spec fn keeps_named<S: Key + Copy + Owned>(steps: [Step<S>], named: Map<List<S>, Int>) -> Bool {
  every at in 0..steps.size {
    every from, _ in steps[at].moves.targets.entries {
      if is_reached(steps, at, from) {
        survives(steps, at, from) and named.has(followed(steps, at, steps.size, from))
      }
    }
  }
}

// The step takes a path that has this number in `named` to `end`.
spec fn Step.carries_name(self, named: Map<List<S>, Int>, end: [S], number: Int) -> Bool {
  any start, given in named { given == number and @moves.moved(start) == end }
}

// One of the step's rules has a present path as its prefix, and `end` as its target.
spec fn Step.gives_name(self, present: Branches<S>, end: [S]) -> Bool {
  any from, to in @moves.targets.entries { to == end and present.contains(from) }
}

// How one more step changes what becomes of a path.
proof fn going_one_step_further<S: Key + Copy + Owned>(
  steps: [Step<S>],
  step: Step<S>,
  version: Int,
  path: [S],
) {
  require 0 <= version <= steps.size

  spec (longer, place) = (steps + [step], followed(steps, version, steps.size, path))
  claim followed(longer, version, longer.size, path) == step.moves.moved(place)
  claim survives(longer, version, path)
    == (survives(steps, version, path) and not step.rules_out(place))
  claim is_reached(longer, version, path) == is_reached(steps, version, path)

  decreases steps.size - version

  if version < steps.size {
    following_from_the_front(steps, version, steps.size, path)
    going_one_step_further(steps, step, version + 1, steps[version].moves.moved(path))
  }
}

proof fn still_named<S: Key + Copy + Owned>(
  steps: [Step<S>],
  step: Step<S>,
  number: Int,
  path: [S],
) {
  require was_named(steps, number, path), not step.rules_out(path)
  claim was_named(steps + [step], number, step.moves.moved(path))

  prove every from, _ in steps[number - 1].moves.targets.entries {
    if is_used(steps, number - 1, from) and followed(steps, number - 1, steps.size, from) == path {
      is_used(steps + [step], number - 1, from)
        and followed(steps + [step], number - 1, steps.size + 1, from) == step.moves.moved(path)
    }
  } by {
    going_one_step_further(steps, step, number - 1, from)
  }
}

proof fn naming_after_a_step<S: Key + Copy + Owned>(
  steps: [Step<S>],
  step: Step<S>,
  present: Branches<S>,
  before: Map<List<S>, Int>,
  after: Map<List<S>, Int>,
) {
  require has_reached(present, steps), keeps_named(steps, before)
  require every path, number in before {
    was_named(steps, number, path)
      and not step.rules_out(path)
      and after.has(step.moves.moved(path))
  }

  require every from, to in step.moves.targets.entries {
    after.has(to) or not present.contains(from)
  }

  require every end, number in after {
    step.carries_name(before, end, number)
      or (number == steps.size + 1 and step.gives_name(present, end))
  }

  claim every path, number in after { was_named(steps + [step], number, path) }
  claim keeps_named(steps + [step], after)

  longer = steps + [step]
  prove every path, number in before { was_named(longer, number, step.moves.moved(path)) } by {
    still_named(steps, step, number, path)
  }

  prove every from, to in step.moves.targets.entries {
    if present.contains(from) { was_named(longer, longer.size, to) }
  } by {
    going_one_step_further(steps, step, steps.size, from)
  }

  prove every at in 0..longer.size {
    every from, _ in longer[at].moves.targets.entries {
      if is_reached(longer, at, from) {
        survives(longer, at, from) and after.has(followed(longer, at, longer.size, from))
      }
    }
  } by {
    going_one_step_further(steps, step, at, from)
  }
}
