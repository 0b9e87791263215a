import ./history_model { Plan, followed, history_of, is_used, probes, record }
import ./model { Letter, path, paths, table_of }

test "a path has had each name on its way, and one that's out of use has had none" {
  history = history_of([("src", "lib"), ("lib/tests", "tests")])
  expect history.names(path("tests/io")) == paths(["src/tests/io", "lib/tests/io", "tests/io"])
  expect history.names(path("lib/tests/io")).is_empty()
  expect history.names(path("docs")) == paths(["docs"])
}

test "a name that's used again belongs to both of its holders" {
  history = history_of([("docs", "archive"), ("wiki", "docs")])
  expect history.names(path("archive/x")) == paths(["docs/x", "archive/x"])
  expect history.names(path("docs/x")) == paths(["wiki/x", "docs/x"])
}

test "a merged path has the names of all its parts" {
  var history = history_of([("a", "b")])
  history.add_merge(table_of([("b", "c")]))
  history.add_move(table_of([("c", "d")]))
  expect history.names(path("d/x")) == paths(["a/x", "b/x", "c/x", "d/x"])
}

test "a path's names are the model's" (plan: Plan) {
  (history, steps) = record(plan)
  tried = probes(steps)
  var names = Map.of(tried[steps.size].keys(), end => (end, Set<List<Letter>>()))
  for version, places in tried {
    for name in places {
      if is_used(steps, version, name) { names[followed(steps[version..], name)].add(name) }
    }
  }

  for end, expected in names { expect history.names(end) == expected }
}
