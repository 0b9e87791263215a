// Builds the table from one version of a history to another.
//
// A path only needs a rule if some step moved it by name, and no later step can rule out such a
// path. So a table never changes once its versions exist, and is built from the paths that were in
// use then. That leaves out whatever was ruled out later, which every merge on the way would
// multiply.

part of renaming

// Two paths that were in use at the earlier version first end up in one place at this step, so no
// table can take both of them back.
pub data Meeting<S: Key + Copy + Owned> { first: List<S>, second: List<S>, step: Int }

Meeting<S: Shown> is Shown {
  fn text(self) -> Text { "{@first} and {@second} meet at step {@step}" }
}

// Returns the table that takes each path in use at version `from` to its place at version `to`,
// which may be earlier. Paths that aren't in use get no rule, and just follow their parents.
pub fn History.between(self, from: Int, to: Int) -> Renaming<S> fails NoSuchVersion | Meeting<S> {
  claim (fails NoSuchVersion) == not (@has_version(from) and @has_version(to))
  claim if succeeds and from <= to {
    every path: AnyPath<S> {
      if @uses(from, path.segments) {
        result.moved(path.segments) == @followed(from, to, path.segments)
      }
    }
  }

  claim if succeeds and to <= from {
    every path: AnyPath<S> {
      if @uses(to, path.segments) {
        result.moved(@followed(to, from, path.segments)) == path.segments
      }
    }
  }

  claim if fails Meeting(found) { @shows(found, to) and found.step <= from }
  claim if succeeds {
    every rule: Rule<S> {
      if result.needs(rule) { @uses(from, rule.from) }
    }
  }

  // No path in use is sent to a place that isn't.
  claim if succeeds {
    every path: AnyPath<S> {
      if @uses(from, path.segments) { @uses(to, result.moved(path.segments)) }
    }
  }

  // A history without merges can always be undone, and its tables stay small.
  claim if @has_no_merges() { never fails Meeting }
  claim if @has_no_merges() and succeeds { result.rule_count() <= @rule_total() }

  @check_version(from)
  @check_version(to)

  if from <= to {
    forward = @forward_table(from, to)
    proof bounding_a_forward_table(self, from, to, forward)
    return forward
  }

  back = @backward_table(to, from) catch Meeting(found) {
    proof only_merges_meet(self, to, found)
    fail found
  }

  proof bounding_a_backward_table(self, to, from, back)
  back
}

fn History.forward_table(self, earlier: Int, later: Int) -> Renaming<S> {
  proved require 0 <= earlier <= later <= @steps.size
  claim leads_between(result.targets.entries, @steps, earlier, later)

  var reached = @paths_at(later, :reached), onward = PrefixMap.new(Map<List<S>, List<S>>())
  proof no_rules_lead_nowhere(onward.entries, @steps, later)
  for at in reverse earlier..later {
    // `reached` and `onward` are the set and the table for this version.
    invariant are_reached(reached, @steps, at) and leads_between(onward.entries, @steps, at, later)

    step = @steps[at]
    carried = step.carried_into(reached, :reached)
    proof rewinding_the_reached(self, at, reached, carried)
    reached.replace_in(step.area, carried.union(step.dropped))

    spec after = onward.entries
    step.moves.put_before(edit onward, step.area, carried)
    proof rewinding_a_table(self, at, later, carried, after, onward.entries)
  }

  reduce(onward.into_entries())
}

// Undoes the steps from the oldest on, and stops at the first one that makes two paths meet.
// Nothing has merged before then, so the table stays small.
fn History.backward_table(self, earlier: Int, later: Int) -> Renaming<S> fails Meeting<S> {
  proved require 0 <= earlier <= later <= @steps.size
  claim if succeeds { leads_back(result.targets.entries, @steps, earlier, later) }
  claim if fails Meeting(found) { @shows(found, earlier) and found.step <= later }

  var reached = @paths_at(earlier, :reached), back = PrefixMap.new(Map<List<S>, List<S>>())
  proof no_rules_lead_nowhere(back.entries, @steps, earlier)
  for at in earlier..later {
    // `reached` and `back` are the set and the table for this version.
    invariant are_reached(reached, @steps, at) and leads_back(back.entries, @steps, earlier, at)

    Step { moves, area, allowed, .. } = @steps[at]
    undo = moves.inverse_within(allowed) catch Collision(found) {
      (first, second) = (destination(back, found.first), destination(back, found.second))
      proof meeting_in_use(self, earlier, at, back.entries, found, first, second)
      fail Meeting { first, second, step: at + 1 }
    }

    carried = reached.intersection(allowed)
    proof finding_the_carried(self, at, reached, carried)
    landed = moves.image_apart(carried)
    proof landing_the_carried(self, at, carried, undo, landed)

    spec before = back.entries
    undo.put_before(edit back, area, landed)
    proof undoing_a_step(self, earlier, at, carried, undo, landed, before, back.entries)
    reached.replace_in(area, landed)
  }

  reduce(back.into_entries())
}

// Both paths are in use at the version. They're apart before the meeting's step, and not after it.
pub spec fn History.shows(self, meeting: Meeting<S>, version: Int) -> Bool {
  (first, second, step) = (meeting.first, meeting.second, meeting.step)
  0 <= version < step <= @steps.size
    and @uses(version, first)
    and @uses(version, second)
    and @followed(version, step - 1, first) != @followed(version, step - 1, second)
    and @followed(version, step, first) == @followed(version, step, second)
}
