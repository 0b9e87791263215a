// A slow model of a history, which follows README.md's section on histories one path at a time.
import renaming { History, Renaming, Rule, SharedTarget, TargetTaken, UnusedBranch }
import ./model { Letter, moved, paths_up_to }

// These are smaller than a Draft, so that more of the generated moves are accepted.
pub type Near = List<Letter> where it.size <= 2
pub data Planned { rules: List<(Near, Near)>, is_move: Bool } where rules.size <= 3
pub type Plan = List<Planned> where it.size <= 8

pub data Step { rules: List<Rule<Letter>>, is_move: Bool }

pub fn Planned.rule_list(self) -> List<Rule<Letter>> {
  model.rules_of(@rules.map(((from, to)) => (from.list(), to.list())))
}

pub fn Planned.moves(self) -> Renaming<Letter> { Renaming.of(@rule_list()) }

// Returns the history of the plan's accepted steps, and the model's. Expects each move to be
// refused just as the model says.
pub fn record(plan: Plan) -> (History<Letter>, List<Step>) {
  var history = History<Letter>.new(), steps = List<Step>()
  for planned in plan {
    step = Step { rules: planned.moves().rules().into_list(), is_move: planned.is_move }
    if step.is_move {
      if not try_move(edit history, steps, step) { continue }
    } else {
      history.add_merge(planned.moves())
    }

    steps.push(step)
  }

  (history, steps)
}

fn try_move(edit history: History<Letter>, steps: [Step], next: Step) -> Bool {
  pairs = next.rules.flat_map(one => next.rules.map(other => (one, other)))
  shared = pairs.filter_map(((one, other)) => {
    if one == other or one.to != other.to { return none }
    SharedTarget { first: one.from, second: other.from, target: one.to }
  })

  present = probes(steps + [next])[steps.size].filter(path => is_used(steps, steps.size, path))
  unused = next.rules.filter(rule => not present.any(path => path.starts_with(rule.from)))
  taken = moved_by_name(steps).filter(named => next.rules_out(named.path))

  moves = Renaming.of(next.rules)
  history.add_move(moves) catch refusal {
    match refusal {
      SharedTarget(found) => expect shared.has(found)
      UnusedBranch(found) => expect shared == [] and unused.any(rule => rule.from == found.prefix)
      TargetTaken(found) => expect shared == [] and unused == [] and taken.has(found)
    }

    return false
  }

  expect shared == [] and unused == [] and taken == []
  true
}

// The present path of each thing that a step moved by name, with that step's number.
pub fn moved_by_name(steps: [Step]) -> List<TargetTaken<Letter>> {
  var found = List<TargetTaken<Letter>>()
  for at, step in steps {
    for rule in step.rules {
      if not is_used(steps, at, rule.from) { continue }
      found.push(TargetTaken { path: followed(steps[at..], rule.from), step: at + 1 })
    }
  }

  found
}

// Where the steps take a path.
pub fn followed(steps: [Step], path: [Letter]) -> List<Letter> {
  var place = copy path
  for step in steps { place = moved(step.rules, place) }
  place
}

fn Step.rules_out(self, path: [Letter]) -> Bool {
  end = moved(@rules, path)
  owner = @rules.filter(rule => end.starts_with(rule.to)).max_by(rule => rule.to.size)
  carrier = @rules.filter(rule => path.starts_with(rule.from)).max_by(rule => rule.from.size)
  @is_move and owner is not none and carrier != owner
}

// The paths that the step sends to `end`. Each either stayed there, or was moved by a rule.
fn Step.origins(self, end: [Letter]) -> List<List<Letter>> {
  undone =
    @rules.filter(rule => end.starts_with(rule.to)).map(rule => rule.from + end[rule.to.size..])
  Set.of(undone + [copy end]).filter(start => moved(@rules, start) == end).into_list()
}

// Some path of version 0 leads to this one, and no step ever rules it out.
pub fn is_used(steps: [Step], version: Int, path: [Letter]) -> Bool {
  if version > 0 {
    return steps[version - 1].origins(path).any(start => is_used(steps, version - 1, start))
  }

  var place = copy path
  for step in steps {
    if step.rules_out(place) { return false }
    place = moved(step.rules, place)
  }

  true
}

// The paths to try at each version: the short ones, and wherever a rule's prefix, its target or the
// gap that it leaves has been or will be. Any other path is just like its parent.
pub fn probes(steps: [Step]) -> List<Set<List<Letter>>> {
  var found = List.filled(steps.size + 1, Set.of(paths_up_to(2)))
  for at, step in steps {
    found[at].extend(step.rules.flat_map(rule => [rule.from, rule.to]))
    later = found[at].map(path => moved(step.rules, path))
    gaps = step.rules.map(rule => moved(step.rules.filter(other => other != rule), rule.from))
    found[at + 1].extend(later + gaps)
  }

  for at, step in reverse steps {
    earlier = found[at + 1].keys().flat_map(path => step.origins(path))
    found[at].extend(earlier)
  }

  found
}

// Where the latest holder of each name is now.
pub fn latest_places(steps: [Step]) -> Map<List<Letter>, List<Letter>> {
  // A name from one version may part from its parent because of any other.
  var places = Map<List<Letter>, List<Letter>>()
  for name in Set.of(probes(steps).flat_map(names => names.keys())) {
    for version in reverse 0..=steps.size {
      if not is_used(steps, version, name) { continue }
      places[name] = followed(steps[version..], name)
      break
    }
  }

  places
}

// The rules for sending each of these paths to its place. A path has one only if following its
// parent wouldn't get it there.
pub fn rules_sending(places: Map<List<Letter>, List<Letter>>) -> Set<Rule<Letter>> {
  var rules = List<Rule<Letter>>()
  for from in places.keys().sorted_by(path => path.size) {
    if moved(rules, from) != places[from] { rules.push(Rule { from, to: places[from] }) }
  }

  Set.of(rules)
}

// Returns the history of moves that have one rule each.
pub fn history_of(moves: [(Str, Str)]) -> History<Text> {
  var history = History<Text>.new()
  for rule in moves { history.add_move(model.table_of([rule])) }
  history
}
