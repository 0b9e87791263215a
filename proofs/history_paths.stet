// For history.stet's definitions: how a path is followed through the steps, and stays in use. The
// proofs of every call on a history share these.

part of renaming

spec fn has_reached<S: Key + Copy + Owned>(present: Branches<S>, steps: [Step<S>]) -> Bool {
  every path: AnyPath<S> {
    present.contains(path.segments) == is_reached(steps, steps.size, path.segments)
  }
}

spec fn are_used<S: Key + Copy + Owned>(used: Branches<S>, steps: [Step<S>], version: Int) -> Bool {
  every path: AnyPath<S> {
    used.contains(path.segments) == is_used(steps, version, path.segments)
  }
}

spec fn are_reached<S: Key + Copy + Owned>(
  set: Branches<S>,
  steps: [Step<S>],
  version: Int,
) -> Bool {
  every path: AnyPath<S> {
    set.contains(path.segments) == is_reached(steps, version, path.segments)
  }
}

// The set has the paths in the step's area that it found in use, and didn't rule out.
spec fn are_carried<S: Key + Copy + Owned>(set: Branches<S>, steps: [Step<S>], at: Int) -> Bool {
  0 <= at < steps.size and every path: AnyPath<S> {
    set.contains(path.segments)
      == (steps[at].area.contains(path.segments)
        and is_reached(steps, at, path.segments)
        and not steps[at].rules_out(path.segments))
  }
}

spec fn Step.admits(self, path: [S]) -> Bool { @allowed.contains(path) or not @area.contains(path) }

proof fn step_keeps_to_area<S: Key + Copy + Owned>(step: Step<S>, path: [S]) {
  claim step.area.contains(step.moves.moved(path)) == step.area.contains(path)
  claim if not step.area.contains(path) { step.takes(path, path) }

  if not step.area.contains(path) { only_rules_out_in_area(step.moves, step.area, path) }
}

proof fn all_start_out_reached<S: Key + Copy + Owned>(steps: [Step<S>]) {
  claim every path: AnyPath<S> { is_reached(steps, 0, path.segments) }
}

proof fn reaching_a_place<S: Key + Copy + Owned>(steps: [Step<S>], at: Int, path: [S]) {
  require 0 <= at < steps.size, is_reached(steps, at, path), not steps[at].rules_out(path)
  claim is_reached(steps, at + 1, steps[at].moves.moved(path))
}

// The path had been reached, but some step rules it out.
spec fn History.is_ruled_out_later(self, version: Int, path: [S]) -> Bool {
  is_reached(@steps, version, path) and not survives(@steps, version, path)
}

// The step found the path in use, and didn't rule it out.
spec fn History.carries(self, at: Int, path: [S]) -> Bool {
  0 <= at < @steps.size and is_reached(@steps, at, path) and not @steps[at].rules_out(path)
}

proof fn reached_from_somewhere<S: Key + Copy + Owned>(history: History<S>, at: Int, end: [S]) {
  require 0 <= at < history.steps.size, is_reached(history.steps, at + 1, end)
  claim any path: AnyPath<S> {
    history.carries(at, path.segments) and history.steps[at].moves.moved(path.segments) == end
  }
}

proof fn following_from_the_front<S: Key + Copy + Owned>(
  steps: [Step<S>],
  at: Int,
  to: Int,
  path: [S],
) {
  require 0 <= at < to <= steps.size
  claim followed(steps, at, to, path) == followed(steps, at + 1, to, steps[at].moves.moved(path))
  decreases to

  if to > at + 1 { following_from_the_front(steps, at, to - 1, path) }
}

proof fn staying_in_use<S: Key + Copy + Owned>(steps: [Step<S>], from: Int, to: Int, path: [S]) {
  require 0 <= from <= to <= steps.size, is_used(steps, from, path)
  claim is_used(steps, to, followed(steps, from, to, path))
  decreases to

  if to > from { staying_in_use(steps, from, to - 1, path) }
}

// A path in use comes from one that's in use at any earlier version.
proof fn coming_from_somewhere<S: Key + Copy + Owned>(
  steps: [Step<S>],
  from: Int,
  to: Int,
  end: [S],
) {
  require 0 <= from <= to <= steps.size, is_used(steps, to, end)
  claim any start: AnyPath<S> {
    is_used(steps, from, start.segments) and followed(steps, from, to, start.segments) == end
  }

  decreases to

  if to == from { return }

  prove every path: AnyPath<S> {
    if steps[to - 1].takes(path.segments, end) and is_reached(steps, to - 1, path.segments) {
      any start: AnyPath<S> {
        is_used(steps, from, start.segments) and followed(steps, from, to, start.segments) == end
      }
    }
  } by {
    coming_from_somewhere(steps, from, to - 1, path.segments)
  }
}
