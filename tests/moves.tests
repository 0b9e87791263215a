import renaming { Branches, History, SharedTarget, TargetTaken, UnusedBranch }
import ./history_model { Plan, history_of, moved_by_name, record }
import ./model { branches_of, path, table_of }

fn all_but(holes: [Str]) -> Branches<Text> { branches_of([""], excluded: holes) }

test "a move's target was never in use, at any earlier version" {
  history = history_of([("src", "lib"), ("lib/tests", "tests")])
  expect history.in_use(0) == all_but(["lib", "tests"])
  expect history.in_use(1) == all_but(["src", "tests"])
  expect history.in_use(2) == all_but(["src", "lib/tests"])
}

test "the rule with the longest target has its branch to itself" {
  var history = History<Text>.new()
  history.add_move(table_of([("src", "lib"), ("tests", "lib/tests")]))
  expect history.in_use(0) == all_but(["lib", "src/tests"])
}

test "a branch that's pushed down rules nothing out" {
  expect history_of([("docs", "docs/v1")]).in_use(0) == Branches.everything()
}

test "a branch that's lifted to the root rules out all the others" {
  history = history_of([("a", "")])
  expect history.in_use(0) == branches_of(["a"]) and history.in_use(1) == Branches.everything()
}

test "a move is refused for the first reason that applies, and changes nothing" {
  var history = history_of([("a", "b/c")])
  expect history.add_move(table_of([("a", "z"), ("y", "z")])) fails SharedTarget {
    first: ["a"],
    second: ["y"],
    target: ["z"],
  }

  expect history.add_move(table_of([("a", "z")])) fails UnusedBranch { prefix: ["a"] }
  expect history.add_move(table_of([("x", "b"), ("a", "z")])) fails UnusedBranch { prefix: ["a"] }
  expect history.add_move(table_of([("x", "b")])) fails TargetTaken { path: ["b", "c"], step: 1 }
  expect history.version() == 1 and history.in_use(0) == all_but(["b/c"])

  history.add_move(table_of([("x", "b/c/d")]))
  expect history.in_use(0) == all_but(["a/d", "b/c"])
}

test "only a table's minimal rules count" {
  var history = history_of([("a", "b")])
  history.add_move(table_of([("a", "a"), ("b", "b"), ("c", "d"), ("c/x", "d/x")]))
  history.add_move(table_of([("e", "d/x")]))
  expect history.in_use(0) == all_but(["b", "d", "c/x"])
}

test "a prefix that's out of use can be moved for what's below it, but isn't moved by name" {
  var history = history_of([("a", "z"), ("x", "a/x"), ("a", "b"), ("b/x", "y")])
  history.add_move(table_of([("c", "b")]))
  expect history.version() == 5
}

test "what a merge moved by name is protected too, wherever it has gone since" {
  var history = History<Text>.new()
  history.add_merge(table_of([("a", "b/c")]))
  history.add_move(table_of([("b", "d")]))
  expect history.add_move(table_of([("x", "d/c")])) fails TargetTaken { path: path("d/c"), step: 1 }
}

test "ruling out a merged path rules out all that led to it" {
  var history = History<Text>.new()
  history.add_merge(table_of([("a", "b")]))
  history.add_move(table_of([("x", "b/new")]))
  expect history.in_use(0) == all_but(["a/new", "b/new"])
}

test "the folder that something was moved into isn't protected once that has left" {
  history = history_of([("a", "b/c"), ("b/c", "d"), ("x", "b")])
  expect history.in_use(1).has(path("b/c")) and not history.in_use(1).has(path("b"))
}

test "nothing that was moved by name is ever lost" (plan: Plan) {
  (history, steps) = record(plan)
  present = history.in_use(history.version())
  expect moved_by_name(steps).all(named => present.has(named.path))
}

test "a refusal says what's wrong" {
  expect "{SharedTarget<Int> { first: [1], second: [2], target: [3] }}"
    == "[1] and [2] can't both move to [3]"
  expect "{UnusedBranch<Int> { prefix: [1] }}" == "there's nothing to move at or below [1]"
  expect "{TargetTaken<Int> { path: [1, 2], step: 3 }}"
    == "a target isn't free: the move would rule out [1, 2], which step 3 moved by name"
}
