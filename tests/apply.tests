import renaming { Conflict, Renaming, Rule }
import ./model { Draft, moved, path, paths_up_to, rules_of, table_of }

test "the longest matching rule decides, whatever their order" {
  general = ("src", "lib")
  specific = ("src/tests", "checks")
  moves = table_of(each([general, specific], [specific, general]))
  expect moves.apply(path("src")) == path("lib")
  expect moves.apply(path("src/io/file")) == path("lib/io/file")
  expect moves.apply(path("src/tests/io")) == path("checks/io")
}

test "a rule only matches whole segments, at the start" {
  unmatched = path(each("", "srcs/io", "old/src"))
  expect table_of([("src", "lib")]).apply(unmatched) == unmatched
}

test "a path is moved only once" {
  swap = table_of([("a", "b"), ("b", "a")])
  expect swap.apply(path("a/x")) == path("b/x") and swap.apply(path("b/x")) == path("a/x")
}

test "the root can be moved, or moved to" {
  expect table_of([("", "v1")]).apply(path("users")) == path("v1/users")
  expect table_of([("v1", "")]).apply(path("v1")) == []
}

test "a prefix can be given twice, but can't have two targets" {
  expect table_of([("a", "b"), ("a", "b")]).apply(path("a")) == path("b")
  expect table_of([("a", "a"), ("x", "y"), ("a", "c")]) fails Conflict {
    from: ["a"],
    first: ["a"],
    second: ["c"],
  }

  expect "{Conflict<Int> { from: [1], first: [2], second: [] }}" == "[1] is sent to both [2] and []"
}

data Part { kind: Char, number: Int }

test "a segment can be a record" {
  shelf = Part { kind: 's', number: 1 }
  box = Part { kind: 'b', number: 7 }
  expect Renaming.of([Rule { from: [shelf], to: [box, shelf] }]).apply([shelf]) == [box, shelf]
}

test "every path goes where the model sends it" (draft: Draft) {
  rules = rules_of(draft)
  moves = Renaming.of(rules)
  for start in paths_up_to(4) { expect moves.apply(start) == moved(rules, start) }
}
