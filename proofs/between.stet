// For between.stet: why its tables lead from one version to another, though they're built without
// knowing what later moves have ruled out.
//
// A path that's ruled out was never moved by name, so it went along with its parent at every step.
// It needs no rule, and isn't where two pieces first meet.

part of renaming

// The rules take each path in use at one version to its place at a later one, and name no other.
spec fn leads_between<S: Key + Copy + Owned>(
  targets: Map<List<S>, List<S>>,
  steps: [Step<S>],
  from: Int,
  to: Int,
) -> Bool {
  (every key, _ in targets { is_used(steps, from, key) }) and every path: AnyPath<S> {
    if is_used(steps, from, path.segments) {
      moved(targets, path.segments) == followed(steps, from, to, path.segments)
    }
  }
}

// The rules take each path in use at the earlier version back from its place at the later one, and
// name no other.
spec fn leads_back<S: Key + Copy + Owned>(
  targets: Map<List<S>, List<S>>,
  steps: [Step<S>],
  earlier: Int,
  later: Int,
) -> Bool {
  0 <= earlier <= later <= steps.size
    and (every key, _ in targets { is_used(steps, later, key) })
    and every path: AnyPath<S> {
      if is_used(steps, earlier, path.segments) {
        moved(targets, followed(steps, earlier, later, path.segments)) == path.segments
      }
    }
}

proof fn no_rules_lead_nowhere<S: Key + Copy + Owned>(
  targets: Map<List<S>, List<S>>,
  steps: [Step<S>],
  version: Int,
) {
  require targets.is_empty()
  claim leads_between(targets, steps, version, version)
  claim if 0 <= version <= steps.size { leads_back(targets, steps, version, version) }
}

proof fn carried_with_its_parent<S: Key + Copy + Owned>(history: History<S>, at: Int, path: [S]) {
  require history.carries(at, path), history.is_ruled_out_later(at, path)
  claim not history.steps[at].moves.targets.entries.has(path)
  claim path.is_empty() or history.carries(at, parent(path))
  decreases at

  steps = history.steps
  if path.is_empty() { return }
  if steps[at].rules_out(parent(path)) { ruled_out_with_parent(steps[at].moves, path) }
  if at == 0 {
    all_start_out_reached(steps)
    return
  }

  reached_from_somewhere(history, at - 1, path)
  prove every start: AnyPath<S> {
    if history.carries(at - 1, start.segments)
        and steps[at - 1].moves.moved(start.segments) == path {
      is_reached(steps, at, parent(path))
    }
  } by {
    carried_with_its_parent(history, at - 1, start.segments)
    reaching_a_place(steps, at - 1, parent(start.segments))
  }
}

// The new rules send any path that the step carried through it, and then through `onward`.
proof fn going_through_a_step<S: Key + Copy + Owned>(
  history: History<S>,
  at: Int,
  carried: Branches<S>,
  onward: Map<List<S>, List<S>>,
  targets: Map<List<S>, List<S>>,
  path: [S],
) {
  require history.carries(at, path), are_carried(carried, history.steps, at)

  spec step = history.steps[at]

  require step.moves.is_put_before(targets, onward, step.area, carried)

  claim moved(targets, path) == moved(onward, step.moves.moved(path))
}

proof fn rewinding_a_table<S: Key + Copy + Owned>(
  history: History<S>,
  at: Int,
  to: Int,
  carried: Branches<S>,
  onward: Map<List<S>, List<S>>,
  targets: Map<List<S>, List<S>>,
) {
  require 0 <= at < to <= history.steps.size

  spec (steps, step) = (history.steps, history.steps[at])

  require are_carried(carried, steps, at), leads_between(onward, steps, at + 1, to)
  require step.moves.is_put_before(targets, onward, step.area, carried)

  claim leads_between(targets, steps, at, to)

  prove every path: AnyPath<S> {
    if is_used(steps, at, path.segments) {
      moved(targets, path.segments) == followed(steps, at, to, path.segments)
    }
  } by {
    following_from_the_front(steps, at, to, path.segments)
    reaching_a_place(steps, at, path.segments)
  }

  prove every from, _ in targets { is_used(steps, at, from) } by {
    rule_is_in_use(history, at, carried, onward, targets, from)
  }
}

proof fn rule_is_in_use<S: Key + Copy + Owned>(
  history: History<S>,
  at: Int,
  carried: Branches<S>,
  onward: Map<List<S>, List<S>>,
  targets: Map<List<S>, List<S>>,
  from: [S],
) {
  require 0 <= at < history.steps.size

  spec (steps, step) = (history.steps, history.steps[at])

  require are_carried(carried, steps, at), every key, _ in onward { is_used(steps, at + 1, key) }
  require step.moves.is_put_before(targets, onward, step.area, carried), targets.has(from)

  claim is_used(steps, at, from)

  carrying_a_path(history, at, from)
  if not step.area.contains(from) { return }

  if not history.is_ruled_out_later(at, from) { return }
  prove not onward.has(step.moves.moved(from))
  carried_with_its_parent(history, at, from)
  going_through_a_step(history, at, carried, onward, targets, from)
  if not from.is_empty() {
    going_through_a_step(history, at, carried, onward, targets, parent(from))
  }
}

proof fn finding_the_carried<S: Key + Copy + Owned>(
  history: History<S>,
  at: Int,
  reached: Branches<S>,
  carried: Branches<S>,
) {
  require 0 <= at < history.steps.size, are_reached(reached, history.steps, at)
  require every path: AnyPath<S> {
    carried.contains(path.segments)
      == (reached.contains(path.segments) and history.steps[at].allowed.contains(path.segments))
  }

  claim are_carried(carried, history.steps, at)
}

// `landed` has the places that the carried paths go to, and `undo` takes them back.
spec fn Step.is_undone(self, carried: Branches<S>, undo: Renaming<S>, landed: Branches<S>) -> Bool {
  (every end: AnyPath<S> {
    landed.contains(end.segments) == @moves.reaches(carried, end.segments)
  })
    and every path: AnyPath<S> {
      if carried.contains(path.segments) {
        undo.moved(@moves.moved(path.segments)) == path.segments
      }
    }
}

proof fn landing_the_carried<S: Key + Copy + Owned>(
  history: History<S>,
  at: Int,
  carried: Branches<S>,
  undo: Renaming<S>,
  landed: Branches<S>,
) {
  require 0 <= at < history.steps.size

  spec (steps, step) = (history.steps, history.steps[at])

  require are_carried(carried, steps, at), step.is_undone(carried, undo, landed)

  claim step.area.covers(landed) and undo.sends_into(landed, step.area)
  claim every end: AnyPath<S> {
    is_reached(steps, at + 1, end.segments)
      == if step.area.contains(end.segments) {
        landed.contains(end.segments)
      } else {
        is_reached(steps, at, end.segments)
      }
  } by {
    landing_on_a_place(history, at, carried, end.segments)
  }
}

proof fn landing_on_a_place<S: Key + Copy + Owned>(
  history: History<S>,
  at: Int,
  carried: Branches<S>,
  end: [S],
) {
  require are_carried(carried, history.steps, at)

  spec (steps, step) = (history.steps, history.steps[at])
  claim is_reached(steps, at + 1, end)
    == if step.area.contains(end) {
      step.moves.reaches(carried, end)
    } else {
      is_reached(steps, at, end)
    }

  carrying_a_path(history, at, end)
  if is_reached(steps, at + 1, end) { reached_from_somewhere(history, at, end) }
}

// The new rules send the place of any path that the step carried where `back` sent that path.
spec fn History.comes_back(
  self,
  at: Int,
  back: Map<List<S>, List<S>>,
  targets: Map<List<S>, List<S>>,
) -> Bool {
  every path: AnyPath<S> {
    if @carries(at, path.segments) {
      moved(targets, @steps[at].moves.moved(path.segments)) == moved(back, path.segments)
    }
  }
}

proof fn undoing_a_step<S: Key + Copy + Owned>(
  history: History<S>,
  earlier: Int,
  at: Int,
  carried: Branches<S>,
  undo: Renaming<S>,
  landed: Branches<S>,
  back: Map<List<S>, List<S>>,
  targets: Map<List<S>, List<S>>,
) {
  require 0 <= earlier <= at < history.steps.size

  spec (steps, step) = (history.steps, history.steps[at])

  require are_carried(carried, steps, at), step.is_undone(carried, undo, landed)
  require leads_back(back, steps, earlier, at), undo.is_put_before(targets, back, step.area, landed)

  claim leads_back(targets, steps, earlier, at + 1)

  prove every path: AnyPath<S> {
    if history.carries(at, path.segments) {
      moved(targets, step.moves.moved(path.segments)) == moved(back, path.segments)
    }
  } by {
    step_keeps_to_area(step, path.segments)
  }

  prove every path: AnyPath<S> {
    if is_used(steps, earlier, path.segments) {
      moved(targets, followed(steps, earlier, at + 1, path.segments)) == path.segments
    }
  } by {
    staying_in_use(steps, earlier, at, path.segments)
    prove history.carries(
      at,
      AnyPath { segments: followed(steps, earlier, at, path.segments) }.segments,
    )
  }

  prove every end, _ in targets { is_used(steps, at + 1, end) } by {
    if step.area.contains(end) {
      prove landed.contains(AnyPath { segments: end }.segments)
      prove every path: AnyPath<S> {
        if carried.contains(path.segments) and step.moves.moved(path.segments) == end {
          is_used(steps, at + 1, end)
        }
      } by {
        rule_back_is_in_use(history, at, back, targets, path.segments)
      }
    } else {
      carrying_a_path(history, at, end)
    }
  }
}

proof fn rule_back_is_in_use<S: Key + Copy + Owned>(
  history: History<S>,
  at: Int,
  back: Map<List<S>, List<S>>,
  targets: Map<List<S>, List<S>>,
  path: [S],
) {
  require history.carries(at, path), history.comes_back(at, back, targets)
  require every key, _ in back { is_used(history.steps, at, key) }

  spec end = history.steps[at].moves.moved(path)

  require moved(targets, end) != inherited(targets, end)

  claim is_used(history.steps, at + 1, end)

  reaching_a_place(history.steps, at, path)
  if not history.is_ruled_out_later(at, path) { return }
  carried_with_its_parent(history, at, path)
  prove not back.has(path)
}

// Two paths that collide at the start of a piece are both in use.
proof fn colliding_in_use<S: Key + Copy + Owned>(
  history: History<S>,
  at: Int,
  found: Collision<S>,
) {
  require 0 <= at < history.steps.size

  spec (steps, step) = (history.steps, history.steps[at])

  require step.collides(found)

  claim is_used(steps, at, found.first) and is_used(steps, at, found.second)

  (first, second) = (AnyPath { segments: found.first }, AnyPath { segments: found.second })
  prove not step.is_move by {
    prove not step.rules_out(first.segments) and not step.rules_out(second.segments)
  }

  carrying_a_path(history, at, first.segments)
  if not history.is_ruled_out_later(at, first.segments) { return }

  // Otherwise their parents would meet too, and the first one's is outside the step's area.
  carried_with_its_parent(history, at, first.segments)
  carried_with_its_parent(history, at, second.segments)
  prove parent(first.segments) == parent(second.segments)
}

spec fn Step.collides(self, found: Collision<S>) -> Bool {
  @moves.shows(found)
    and @allowed.contains(found.first)
    and @allowed.contains(found.second)
    and is_cut(@moves, @allowed, found.first)
}

proof fn tracing_back<S: Key + Copy + Owned>(
  steps: [Step<S>],
  earlier: Int,
  at: Int,
  back: Map<List<S>, List<S>>,
  end: [S],
) {
  require leads_back(back, steps, earlier, at), is_used(steps, at, end)
  claim is_used(steps, earlier, moved(back, end))
  claim followed(steps, earlier, at, moved(back, end)) == end

  coming_from_somewhere(steps, earlier, at, end)
}

proof fn meeting_in_use<S: Key + Copy + Owned>(
  history: History<S>,
  earlier: Int,
  at: Int,
  back: Map<List<S>, List<S>>,
  found: Collision<S>,
  first: List<S>,
  second: List<S>,
) {
  require 0 <= earlier <= at < history.steps.size, leads_back(back, history.steps, earlier, at)
  require history.steps[at].collides(found)
  require first == moved(back, found.first), second == moved(back, found.second)
  claim history.shows(Meeting { first, second, step: at + 1 }, earlier)

  colliding_in_use(history, at, found)
  tracing_back(history.steps, earlier, at, back, found.first)
  tracing_back(history.steps, earlier, at, back, found.second)
}

proof fn only_merges_meet<S: Key + Copy + Owned>(
  history: History<S>,
  version: Int,
  found: Meeting<S>,
) {
  require history.shows(found, version)
  claim not history.steps[found.step - 1].is_move

  (steps, at) = (history.steps, found.step - 1)
  staying_in_use(steps, version, at, found.first)
  staying_in_use(steps, version, at, found.second)
}
