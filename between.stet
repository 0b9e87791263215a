// Builds the table from one version of a history to another.
//
// A path only needs a rule if some step moved it by name, and no later step can rule out such a
// path. So a table never changes once its versions exist, and is built from the paths that were in
// use then. That leaves out whatever was ruled out later, which every merge on the way would
// multiply.

part of renaming

// Two paths that were in use at the earlier version first end up in one place at this step, so no
// table can take both of them back.
pub data Meeting<S: Key + Copy + Owned> { first: List<S>, second: List<S>, step: Int }

Meeting<S: Shown> is Shown {
  fn text(self) -> Text { "{@first} and {@second} meet at step {@step}" }
}

// Returns the table that takes each path in use at version `from` to its place at version `to`,
// which may be earlier. Paths that aren't in use get no rule, and just follow their parents.
pub fn History.between(self, from: Int, to: Int) -> Renaming<S> fails NoSuchVersion | Meeting<S> {
  claim (fails NoSuchVersion) == not (@has_version(from) and @has_version(to))
  claim if succeeds and from <= to {
    every path: AnyPath<S> {
      if @uses(from, path.segments) {
        result.moved(path.segments) == @followed(from, to, path.segments)
      }
    }
  }

  claim if succeeds and to <= from {
    every path: AnyPath<S> {
      if @uses(to, path.segments) {
        result.moved(@followed(to, from, path.segments)) == path.segments
      }
    }
  }

  claim if fails Meeting(found) { @shows(found, to) and found.step <= from }
  claim if succeeds {
    every rule: Rule<S> {
      if result.needs(rule) { @uses(from, rule.from) }
    }
  }

  // No path in use is sent to a place that isn't.
  claim if succeeds {
    every path: AnyPath<S> {
      if @uses(from, path.segments) { @uses(to, result.moved(path.segments)) }
    }
  }

  // A history without merges can always be undone, and its tables stay small.
  claim if @has_no_merges() { never fails Meeting }
  claim if @has_no_merges() and succeeds { result.rule_count() <= @rule_total() }

  @check_version(from)
  @check_version(to)

  if from <= to {
    forward = @forward_table(from, to)
    proof bounding_a_forward_table(self, from, to, forward)
    return forward
  }

  (earlier, later) = (to, from)
  Layer { paths: used, targets: onward } = @layer_between(earlier, later)
  forward = reduce(onward.entries)
  back = forward.inverse_within(used) catch Collision(found) {
    meeting = @meeting(earlier, later, found.first, found.second)
    proof only_merges_meet(self, earlier, meeting)
    fail meeting
  }

  proof inverse_has_rules_in_use(@steps, earlier, later, used, forward, back)
  proof bounding_a_backward_table(self, earlier, later, back)
  back
}

fn History.forward_table(self, earlier: Int, later: Int) -> Renaming<S> {
  proved require 0 <= earlier <= later <= @steps.size
  claim leads_between(result.targets.entries, @steps, earlier, later)

  var reached = @reached_at(later), onward = PrefixMap.new(Map<List<S>, List<S>>())
  for at in reverse earlier..later {
    // `reached` and `onward` are the set and the table for this version.
    invariant are_reached(reached, @steps, at) and leads_between(onward.entries, @steps, at, later)

    carried = @take_back(at, edit reached)
    @steps[at].moves.put_before(edit onward, @steps[at].area, carried)
  }

  reduce(onward.into_entries())
}

// A set of paths, and rules that send each of those somewhere.
type Layer<S: Key + Copy + Owned> { paths: Branches<S>, targets: Targets<S> }

// Returns the paths in use at one version, with the rules that take them to a later one.
fn History.layer_between(self, earlier: Int, later: Int) -> Layer<S> {
  proved require 0 <= earlier <= later <= @steps.size
  claim are_used(result.paths, @steps, earlier)
  claim leads_between(result.targets.entries, @steps, earlier, later)

  var used = @used_at(later), onward = PrefixMap.new(Map<List<S>, List<S>>())
  proof no_rules_lead_nowhere(onward.entries, @steps, later)
  for at in reverse earlier..later {
    // `used` and `onward` are the set and the table for this version.
    invariant are_used(used, @steps, at) and leads_between(onward.entries, @steps, at, later)

    spec after = Layer { paths: used, targets: onward }
    step = @steps[at]
    step.moves.put_before(edit onward, step.area, step.rewind(edit used))
    proof rewinding_a_set(@steps, at, after.paths, used)
    proof rewinding_a_table(@steps, at, later, used, after.targets.entries, onward.entries)
  }

  Layer { paths: used, targets: onward }
}

// Follows two paths that differ at one version, and meet by a later one, to the step where they do.
fn History.meeting(self, earlier: Int, later: Int, first: [S], second: [S]) -> Meeting<S> {
  proved require 0 <= earlier < later <= @steps.size and first != second
  proved require @uses(earlier, first) and @uses(earlier, second)
  proved require @followed(earlier, later, first) == @followed(earlier, later, second)
  claim @shows(result, earlier) and result.step <= later

  var one = copy first, other = copy second, step = earlier
  while one != other {
    invariant one == @followed(earlier, step, first) and other == @followed(earlier, step, second)
    decreases later - step

    one = @steps[step].moves.apply(one)
    other = @steps[step].moves.apply(other)
    step += 1
  }

  Meeting { first, second, step }
}

// Both paths are in use at the version. They're apart before the meeting's step, and not after it.
pub spec fn History.shows(self, meeting: Meeting<S>, version: Int) -> Bool {
  (first, second, step) = (meeting.first, meeting.second, meeting.step)
  0 <= version < step <= @steps.size
    and @uses(version, first)
    and @uses(version, second)
    and @followed(version, step - 1, first) != @followed(version, step - 1, second)
    and @followed(version, step, first) == @followed(version, step, second)
}
