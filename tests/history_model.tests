// A slow model of a history, which follows the ticket's words one path at a time.
import renaming { History, Renaming, Rule }
import ./model { Letter, moved, paths_up_to }

// These are smaller than a Draft, so that more of the generated moves are accepted.
pub type Near = List<Letter> where it.size <= 2
pub data Planned { rules: List<(Near, Near)> } where rules.size <= 3
pub type Plan = List<Planned> where it.size <= 8

pub data Step { rules: List<Rule<Letter>> }

pub fn Planned.moves(self) -> Renaming<Letter> {
  Renaming.of(model.rules_of(@rules.map(((from, to)) => (from.list(), to.list()))))
}

// Returns the history of the plan, and the model's steps.
pub fn record(plan: Plan) -> (History<Letter>, List<Step>) {
  var history = History<Letter>.new(), steps = List<Step>()
  for planned in plan {
    history.add_merge(planned.moves())
    steps.push(Step { rules: planned.moves().rules().into_list() })
  }

  (history, steps)
}

// The paths that the step sends to `end`. Each either stayed there, or was moved by a rule.
fn Step.origins(self, end: [Letter]) -> List<List<Letter>> {
  undone =
    @rules.filter(rule => end.starts_with(rule.to)).map(rule => rule.from + end[rule.to.size..])
  Set.of(undone + [copy end]).filter(start => moved(@rules, start) == end).into_list()
}

pub fn is_used(steps: [Step], version: Int, path: [Letter]) -> Bool {
  version == 0 or steps[version - 1].origins(path).any(start => is_used(steps, version - 1, start))
}

// The paths to try at each version: the short ones, and wherever a rule's prefix or target has been
// or will be. Any other path is just like its parent.
pub fn probes(steps: [Step]) -> List<Set<List<Letter>>> {
  var found = List.filled(steps.size + 1, Set.of(paths_up_to(2)))
  for at, step in steps {
    found[at].extend(step.rules.flat_map(rule => [rule.from, rule.to]))
    later = found[at].map(path => moved(step.rules, path))
    found[at + 1].extend(later + step.rules.map(rule => rule.from))
  }

  for at, step in reverse steps {
    earlier = found[at + 1].keys().flat_map(path => step.origins(path))
    found[at].extend(earlier)
  }

  found
}
