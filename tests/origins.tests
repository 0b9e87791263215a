import renaming { Renaming }
import ./model { Draft, Short, moved, path, paths, paths_up_to, rules_of, table_of }

test "merged branches are all found, with the path that was already there" {
  moves = table_of([("a", "all"), ("b", "all"), ("c", "all/x")])
  expect moves.origins(path("all/x/1")) == paths(["a/x/1", "b/x/1", "c/1", "all/x/1"])
}

test "a path that was moved away has nothing behind it" {
  expect table_of([("a", "b")]).origins(path("a/x")).is_empty()
}

test "a path that a longer rule takes elsewhere isn't an origin" {
  moves = table_of([("a", "b"), ("a/x", "c"), ("b", "d")])
  expect moves.origins(path("b/x/1")).is_empty()
  expect moves.origins(path("b/y")) == paths(["a/y"])
}

test "a rule that holds a branch still gives one origin" {
  expect table_of([("a", "b"), ("a/x", "a/x")]).origins(path("a/x")) == paths(["a/x"])
}

test "origins are the paths that the model sends there" (draft: Draft, end: Short) {
  rules = rules_of(draft)

  // A rule takes off at most three segments, so no longer path can arrive.
  expected = paths_up_to(end.size + 3).filter(start => moved(rules, start) == end)
  expect Renaming.of(rules).origins(end) == Set.of(expected)
}
