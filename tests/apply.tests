import renaming { Conflict, Renaming, Rule }
import ./model { Draft, Letter, moved, path, paths_up_to, rule, rules_of, table_of }

test "the longest matching rule decides, whatever their order" {
  general = ("src", "lib")
  specific = ("src/tests", "checks")
  moves = table_of(each([general, specific], [specific, general]))
  expect moves.apply(path("src")) == path("lib")
  expect moves.apply(path("src/io/file")) == path("lib/io/file")
  expect moves.apply(path("src/tests/io")) == path("checks/io")
}

test "the longest rule decides among prefixes of twenty lengths, in both directions" {
  moves = Renaming.of(List.filled_by(20, n => rule("a/".repeat(n) + "a", "r{n + 1}")))
  expect moves.apply(path("a/".repeat(21) + "a")) == path("r20/a/a")

  side = path("a/".repeat(7) + "b")
  expect moves.apply(side) == path("r7/b") and moves.apply(path("b/a")) == path("b/a")
  expect moves.origins(path("r7/b")) == Set.of([side, path("r7/b")])
  expect moves.origins(path("r7/a")) == Set.of([path("r7/a")])
}

test "a rule only matches whole segments, at the start" {
  unmatched = path(each("", "srcs/io", "old/src"))
  expect table_of([("src", "lib")]).apply(unmatched) == unmatched
}

test "a path is moved only once" {
  swap = table_of([("a", "b"), ("b", "a")])
  expect swap.apply(path("a/x")) == path("b/x") and swap.apply(path("b/x")) == path("a/x")
}

test "the root can be moved, or moved to" {
  expect table_of([("", "v1")]).apply(path("users")) == path("v1/users")
  expect table_of([("v1", "")]).apply(path("v1")) == []
}

test "a prefix can be given twice, but can't have two targets" {
  expect table_of([("a", "b"), ("a", "b")]).apply(path("a")) == path("b")
  expect table_of([("a", "a"), ("x", "y"), ("a", "c")]) fails Conflict {
    from: ["a"],
    first: ["a"],
    second: ["c"],
  }

  expect "{Conflict<Int> { from: [1], first: [2], second: [] }}" == "[1] is sent to both [2] and []"
}

test "a conflict names the earliest rule that contradicts another" {
  moves = [("a", "b"), ("x", "y"), ("a", "b"), ("x", ""), ("a", "c"), ("x", "z")]
  expect table_of(moves) fails Conflict { from: ["x"], first: ["y"], second: [] }
}

test "rules conflict even if one of them changes nothing" {
  expect table_of([("a", "b"), ("a/x", "c"), ("a/x", "b/x")]) fails Conflict {
    from: ["a", "x"],
    first: ["c"],
    second: ["b", "x"],
  }

  expect table_of([("", "v1"), ("", "")]) fails Conflict { from: [], first: ["v1"], second: [] }
}

test "any rules are accepted, or refused with their first conflict" (draft: Draft) {
  // The other tests' rules come from `rules_of`, which leaves out conflicts and repeats.
  rules = draft.map(((from, to)) => Rule<Letter> { from, to })
  expected = model.first_conflict(rules)
  moves = Renaming.of(rules) catch Conflict(found) {
    expect expected == found
    return
  }

  expect expected is none
  for start in paths_up_to(4) { expect moves.apply(start) == moved(rules, start) }
}

data Part { kind: Char, number: Int }

test "a segment can be a record" {
  shelf = Part { kind: 's', number: 1 }
  box = Part { kind: 'b', number: 7 }
  expect Renaming.of([Rule { from: [shelf], to: [box, shelf] }]).apply([shelf]) == [box, shelf]
}

test "every path goes where the model sends it" (draft: Draft) {
  rules = rules_of(draft)
  moves = Renaming.of(rules)
  for start in paths_up_to(4) { expect moves.apply(start) == moved(rules, start) }
}
