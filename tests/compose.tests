import renaming { Collision, Renaming }
import ./model {
  Draft, Letter, branches_of, moved, path, paths, paths_up_to, rule, rules_of, table_of,
}

test "a branch that's moved twice is forwarded from both of its old places" {
  both = table_of([("a", "b")]).then(table_of([("b", "c")]))
  expect both.sorted_rules() == [rule("a", "c"), rule("b", "c")]
}

test "a later move of a sub-branch reaches back to its old name" {
  both = table_of([("src", "lib")]).then(table_of([("lib/tests", "tests")]))
  expect both.sorted_rules()
    == [rule("lib/tests", "tests"), rule("src", "lib"), rule("src/tests", "tests")]
}

test "the README's example of tables gives the answers in its comments" {
  both = table_of([("src", "lib")]).then(table_of([("lib/tests", "tests")]))
  expect both.apply(path("src/tests/io")) == path("tests/io")
  expect both.origins(path("tests/io")) == paths(["src/tests/io", "lib/tests/io", "tests/io"])
  expect both.inverse() fails Collision { .. }
  expect both.inverse_within(branches_of(["src"])).apply(path("tests/io")) == path("src/tests/io")
}

test "a rule for a branch that's already been emptied is dropped" {
  first = table_of([("a", "b")])
  expect first.then(table_of([("a/x", "c")])) == first
}

test "moving a branch back doesn't undo the merge" {
  expect table_of([("a", "b")]).then(table_of([("b", "a")])).sorted_rules() == [rule("b", "a")]
}

test "a series that cancels out leaves no rules" {
  rotate = table_of([("a", "b"), ("b", "c"), ("c", "a")])
  expect Renaming.chain([rotate, rotate, rotate]).rules().is_empty()
  expect Renaming<Text>.chain([]) == Renaming.identity()
}

test "lifting a branch into the root again and again doubles the rules behind it" {
  lift = table_of([("a", ""), ("b", "")])
  expect Renaming.chain([lift].repeat(10)).rules().size == 2046
}

type Series = List<Draft> where it.size <= 5

test "a collapsed series sends each path where its parts would in turn" (series: Series) {
  steps = series.map(rules_of)
  collapsed = Renaming.chain(steps.map(rules => Renaming.of(rules)))

  // The collapsed table's own rules can be deeper than the paths that are tried in full.
  for start in paths_up_to(4) + collapsed.rules().map(each_rule => copy each_rule.from) {
    var end = copy start
    for rules in steps { end = moved(rules, end) }
    expect collapsed.apply(start) == end
  }
}

test "how a series is grouped makes no difference" (one: Draft, two: Draft, three: Draft) {
  first = Renaming.of(rules_of(one))
  second = Renaming.of(rules_of(two))
  third = Renaming.of(rules_of(three))
  expect first.then(second).then(third) == first.then(second.then(third))
  expect first.then(Renaming.identity()) == first
    and Renaming<Letter>.identity().then(first) == first
}

test "two tables compose on every path that their rules can tell apart" (one: Draft, two: Draft) {
  (first, second) = (rules_of(one), rules_of(two))
  both = Renaming.of(first).then(Renaming.of(second))
  for start in paths_up_to(6) {
    expect both.apply(start) == moved(second, moved(first, start))
  }
}
