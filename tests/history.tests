import renaming { Branches, History, NoSuchVersion }
import ./history_model { Plan, history_of, is_used, probes, record }
import ./model { Letter, branches_of, path, table_of }

test "a new history has every path in use" {
  history = History<Text>.new()
  expect history.version() == 0 and history.in_use(0) == Branches.everything()
}

test "the README's example of a history gives the answers in its comments" {
  history = history_of([("src", "lib"), ("lib/tests", "tests")])
  expect history.between(2, 0).apply(path("tests/io")) == path("src/tests/io")
  expect history.forwarding().apply(path("lib/tests/io")) == path("tests/io")
  expect not history.in_use(0).has(path("tests"))
}

test "a merge empties its branch, and says nothing about the past" {
  var history = History<Text>.new()
  history.add_merge(table_of([("a", "b")]))
  history.add_merge(table_of([("c", "a/x")]))
  expect history.version() == 2 and history.in_use(0) == Branches.everything()
  expect history.in_use(1) == branches_of([""], excluded: ["a"])
  expect history.in_use(2) == branches_of(["", "a/x"], excluded: ["a", "c"])
}

test "a version that doesn't exist is a failure" {
  var history = History<Text>.new()
  history.add_merge(table_of([]))
  missing = each(-1, 2, Int.min_value(), Int.max_value())
  expect history.in_use(missing) fails NoSuchVersion { version: missing, latest: 1 }
  expect "{NoSuchVersion { version: 3, latest: 2 }}" == "there's no version 3, only 0 to 2"
}

test "the paths in use are the model's, at every version" (plan: Plan) {
  (history, steps) = record(plan)
  for version, paths in probes(steps) {
    used = history.in_use(version)
    for place in paths.keys() + used.included().keys() + used.excluded().keys() {
      expect used.has(place) == is_used(steps, version, place)
    }

    // A set is changed in place, and still has to equal any other with the same paths.
    expect used == used.union(Branches<Letter>.nothing())
  }
}
