// Calls whose answers are small have to be cheap. Each input here is built from a known answer.
import renaming { Renaming, Rule }
import tasks
import ./model { Draft, Letter, SafeSteps, rules_for, rules_of, table_of }

// A test fails if it goes over these. They're far more than any of its answers needs.
const limits = tasks.Limits { cpu: :total(5s), memory: 64 << 20 }

test "forty versions of a folder, each rolled back in turn, collapse to nothing" {
  history = List.filled_by(40, n => table_of([("docs", "docs/v{n}")]))
  series = history + history.reversed().map(step => step.inverse())
  expect tasks.isolated(limits, f: () => Renaming.chain(series)) == Renaming.identity()
}

test "any long history that's rolled back is cheap to collapse" (steps: SafeSteps) {
  history = steps.map(step => Renaming.of(rules_for(step))).repeat(30)
  series = history + history.reversed().map(step => step.inverse())
  expect tasks.isolated(limits, f: () => Renaming.chain(series)) == Renaming.identity()
}

// The same rules, acting inside the branch at `root`.
fn inside(root: Letter, draft: Draft) -> Renaming<Letter> {
  Renaming.of(rules_of(draft).map(rule => Rule { from: [root] + rule.from, to: [root] + rule.to }))
}

test "any steps inside an emptied branch are cheap, wherever they come in a series" (
  one: Draft,
  two: Draft,
  start: u8,
) {
  empty_out = Renaming.of([Rule<Letter> { from: [:a], to: [:b] }])
  series = [Renaming<Letter>.identity()].repeat(start)
    + [empty_out]
    + [inside(:a, one), inside(:a, two)].repeat(100)
  expect tasks.isolated(limits, f: () => Renaming.chain(series)) == empty_out
}
