// Calls whose answers are small have to be cheap. Each input here is built from a known answer.
import renaming { Renaming }
import tasks
import ./model { table_of }

// A test fails if it goes over these. They're far more than any of its answers needs.
const limits = tasks.Limits { cpu: :total(5s), memory: 64 << 20 }

test "forty versions of a folder, each rolled back in turn, collapse to nothing" {
  history = List.filled_by(40, n => table_of([("docs", "docs/v{n}")]))
  series = history + history.reversed().map(step => step.inverse())
  expect tasks.isolated(limits, f: () => Renaming.chain(series)) == Renaming.identity()
}
