// A history is cheap to record, and to ask about if it has no merges or its steps are undone.
import renaming { Branches, History }
import tasks
import /tests/history_model { Plan }
import /tests/model { Letter, SafeSteps, table_of }
import ./helpers { done_and_undone, gather, limits, merge_copies, shift }

// Asks a history without merges for everything, and returns whether the answers fit together.
fn is_consistent(history: History<Letter>) -> Bool {
  latest = history.version()
  (forward, back) = (history.between(0, latest), history.between(latest, 0))
  (used, redirects) = (history.in_use(0), history.forwarding())
  (present, favoring) = (history.in_use(latest), history.forwarding_favoring(0))
  used.included().all(root => {
    end = forward.apply(root)
    back.apply(end) == root
      and history.names(end).has(root)
      and redirects.apply(end) == end
      and favoring.apply(root) == if present.has(root) { copy root } else { end }
  })
}

test "any forty moves are cheap to record and to ask about" (plan: Plan) {
  tables = plan.map(planned => planned.moves())
  expect tasks.isolated(limits, f: () => {
    var history = History<Letter>.new()
    for moves in tables.repeat(40) {
      if history.version() < 40 {
        history.add_move(moves) catch _ {}
      }
    }

    is_consistent(history)
  })
}

test "merges whose table is too large to build are still cheap to record" {
  lift = table_of([("a", ""), ("b", "")])
  expect tasks.isolated(limits, f: () => {
    var history = History<Text>.new()
    for _ in 0..100 { history.add_merge(lift) }
    history.in_use(0) == Branches.everything() and history.between(0, 1) == lift
  })
}

test "a history of a large merge and a move that's undone has just the merge's rules" {
  var history = History<Text>.new()
  history.add_merge(gather(5000))
  history.add_move(shift(5000))
  history.add_move(shift(5000).inverse())
  expect tasks.isolated(limits, f: () => history.between(0, 3)) == gather(5000)
  expect tasks.isolated(limits, f: () => history.forwarding()) == gather(5000)
}

test "any steps that are undone after a large merge are cheap in a history" (steps: SafeSteps) {
  merge = merge_copies([], 1000)
  var history = History<Int>.new()
  for step in [merge] + done_and_undone(steps) { history.add_merge(step) }
  expect tasks.isolated(limits, f: () => history.between(0, history.version())) == merge
  expect tasks.isolated(limits, f: () => history.forwarding()) == merge
}
