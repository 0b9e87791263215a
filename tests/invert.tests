import renaming { Branches, Collision, Renaming, Rule }
import ./model {
  Draft, Letter, SafeSteps, Selection, branches_of, moved, path, paths_up_to, rule, rules_for,
  table_of,
}

test "a rotation is undone in both directions" {
  rotate = table_of([("a", "b"), ("b", "c"), ("c", "a")])
  back = rotate.inverse()
  expect back.sorted_rules() == [rule("a", "c"), rule("b", "a"), rule("c", "b")]
  expect back.then(rotate) == Renaming.identity() and back.inverse() == rotate
}

test "a move collides with what was already at its target" {
  expect table_of([("a", "b")]).inverse() fails Collision {
    first: ["a"],
    second: ["b"],
    destination: ["b"],
  }
}

test "a branch that lands deep inside another collides with it" {
  expect table_of([("a", "b"), ("b", "a"), ("c", "b/x/y")]).inverse() fails Collision {
    first: ["c"],
    second: ["a", "x", "y"],
    destination: ["b", "x", "y"],
  }
}

test "a branch can land in a hole that another has left" {
  moves = table_of([("a", "b"), ("b", "a"), ("c", "b/x"), ("a/x", "c")])
  expect moves.then(moves.inverse()) == Renaming.identity()
}

test "a branch that's pushed down is lifted back, though that can't be inverted in turn" {
  back = table_of([("docs", "docs/v1")]).inverse()
  expect back.sorted_rules() == [rule("docs/v1", "docs")]
  expect back.inverse() fails Collision { .. }
  expect table_of([("", "v1")]).inverse().sorted_rules() == [rule("v1", "")]
}

test "a table doesn't undo its inverse at a place that nothing reaches" {
  moves = table_of([("docs", "docs/v1")])
  back = moves.inverse()
  expect moves.apply(back.apply(path("docs/v1/faq"))) == path("docs/v1/faq")
  expect moves.origins(path("docs/faq")).is_empty()
    and back.apply(path("docs/faq")) == path("docs/faq")
  expect moves.apply(back.apply(path("docs/faq"))) == path("docs/v1/faq")
}

test "a place that nothing reaches is still moved by the inverse's rules" {
  back = table_of([("a", "b"), ("b", "a"), ("a/x", "b/x/v1")]).inverse()
  expect back.apply(path("b/x/v1/faq")) == path("a/x/faq")
  expect back.apply(path("b/x/faq")) == path("a/x/faq")
}

test "a move can be undone if its target wasn't in use" {
  used = branches_of([""], excluded: ["lib"])
  expect table_of([("src", "lib")]).inverse_within(used).sorted_rules() == [rule("lib", "src")]
}

test "a merge can be undone if the merged branches didn't overlap" {
  merge = table_of([("a", "all"), ("b", "all")])
  expect merge.inverse_within(branches_of(["a/x", "b/y"])).sorted_rules()
    == [rule("all/x", "a/x"), rule("all/y", "b/y")]
  expect merge.inverse_within(branches_of(["a", "b/y"])) fails Collision { .. }
}

test "a collision says which paths meet, and where" {
  collision = Collision<Int> { first: [1], second: [2, 3], destination: [] }
  expect "{collision}" == "[1] and [2, 3] both end up at []"
}

// Expects a real collision, or else a table that takes back each of the starts that's in use.
fn expect_undone_or_refused(rules: [Rule<Letter>], used: Selection, starts: [List<Letter>]) {
  back = Renaming.of(rules).inverse_within(used.branches()) catch Collision(found) {
    expect found.first != found.second and used.has(found.first) and used.has(found.second)
    expect moved(rules, found.first) == found.destination
    expect moved(rules, found.second) == found.destination
    return
  }

  for start in starts {
    if used.has(start) { expect back.apply(moved(rules, start)) == start }
  }
}

test "a table is undone within a set, or two of its paths meet" (draft: Draft, used: Selection) {
  expect_undone_or_refused(model.rules_of(draft), used, paths_up_to(6))
}

test "every small table is undone, or two paths meet" {
  everything = Selection { included: [[]], excluded: [] }
  starts = paths_up_to(4)
  for rules in model.small_rule_lists() { expect_undone_or_refused(rules, everything, starts) }
}

test "a series in which no paths meet is always undone" (steps: SafeSteps) {
  moves = Renaming.chain(steps.map(step => Renaming.of(rules_for(step))))
  back = moves.inverse()
  expect moves.then(back) == Renaming.identity()

  // It's an inverse from the other side too, unless there's a place where nothing arrives.
  is_onto = moves.image(Branches.everything()) == Branches.everything()
  expect (back.then(moves) == Renaming.identity()) == is_onto
}

test "a table undoes its inverse at just the places that it reaches" (steps: SafeSteps) {
  series = steps.map(rules_for)
  back = Renaming.chain(series.map(rules => Renaming.of(rules))).inverse()
  for end in paths_up_to(3) {
    var there_again = back.apply(end)
    for rules in series { there_again = moved(rules, there_again) }
    expect (there_again == end) == is_reached(series, end)
  }
}

// Follows the path back through each step. It either stayed where it was, or was moved by a rule.
fn is_reached(series: [List<Rule<Letter>>], end: [Letter]) -> Bool {
  rules = series.last() else return true
  candidates = [copy end] + rules
    .filter(undone => end.starts_with(undone.to))
    .map(undone => undone.from + end[undone.to.size..])
  candidates.any(
    start => moved(rules, start) == end and is_reached(series[..series.size - 1], start)
  )
}
