import renaming { History, Renaming, Rule }
import ./history_model { Plan, history_of, latest_places, probes, record, rules_sending }
import ./model { Letter, path, rule, table_of }

test "a new history forwards nothing" {
  expect History<Text>.new().forwarding() == Renaming.identity()
}

test "every former name is forwarded, whichever version it's from" {
  expect history_of([("src", "lib"), ("lib/tests", "tests")]).forwarding().sorted_rules()
    == [rule("lib/tests", "tests"), rule("src", "lib"), rule("src/tests", "tests")]
}

test "a name that's in use again isn't forwarded" {
  expect history_of([("docs", "archive"), ("wiki", "docs")]).forwarding().sorted_rules()
    == [rule("wiki", "docs")]
}

test "a branch that's pushed down is held at its new place" {
  expect history_of([("docs", "docs/v1")]).forwarding().sorted_rules()
    == [rule("docs", "docs/v1"), rule("docs/v1", "docs/v1")]
}

test "a name that a folder's later holder didn't have goes to the earlier one's child" {
  history = history_of([("b/x", "y"), ("a", "first"), ("b", "a"), ("a", "second")])
  expect history.forwarding().apply(path("a/z")) == path("second/z")
  expect history.forwarding().apply(path("a/x")) == path("first/x")
}

test "a gap that a longer rule leaves is still a former name" {
  var history = History<Text>.new()
  history.add_merge(table_of([("", "b"), ("a/a", "a")]))
  expect history.forwarding().apply(path("b/a/a")) == path("b/b/a/a")
}

test "releases that are recorded as merges are followed both ways, and held at their new places" {
  var history = History<Text>.new()
  for draft in ["drafts/r0", "drafts/r1"] {
    history.add_merge(table_of([("docs", "docs/prev")]))
    history.add_merge(table_of([(draft, "docs/current")]))
  }

  forward = [
    rule("docs", "docs/prev/prev"),
    rule("drafts/r0", "docs/prev/current"),
    rule("drafts/r1", "docs/current"),
  ]

  expect history.between(0, 4).rules() == Set.of(forward)
  expect history.between(4, 0).rules()
    == Set.of(forward.map(one => Rule { from: one.to, to: one.from }))

  held = ["docs/current", "docs/prev/current", "docs/prev/prev"].map(place => rule(place, place))
  expect history.forwarding().rules()
    == Set.of(forward[..] + [rule("docs/prev", "docs/prev/prev")] + held)
}

test "renaming each of 16 levels needs few rules, where a plain series needs 65,535" {
  var history = History<Text>.new(), series = List<Renaming<Text>>(), above = List<Text>()
  for level in 1..=16 {
    moves = Renaming.of([Rule { from: above + ["o{level}"], to: above + ["n{level}"] }])
    history.add_move(moves)
    series.push(moves)
    above.push("n{level}")
  }

  expect history.between(0, 16).rules().size == 16 and history.between(16, 0).rules().size == 16
  expect history.forwarding().rules().size == 136
  expect Renaming.chain(series).rules().size == 65_535
}

test "the forwarding table is the model's" (plan: Plan) {
  (history, steps) = record(plan)
  expect history.forwarding().rules() == rules_sending(latest_places(steps))
}

test "a redirect never leaves a path in use, and never needs a second hop" (plan: Plan) {
  (history, steps) = record(plan)
  (redirects, present) = (history.forwarding(), history.in_use(steps.size))
  for version, names in probes(steps) {
    used = history.in_use(version)
    for name in names {
      if present.has(name) { expect redirects.apply(name) == name }
      if used.has(name) { expect present.has(redirects.apply(name)) }
    }
  }
}
