// The answers that README.md warns of, under "Limits that can break links".
import renaming { History, TargetTaken, UnusedBranch }
import ./history_model { history_of }
import ./model { path, rule, table_of }

test "old links below a name that's used again aren't redirected, even if they were published" {
  history = history_of([("docs/api", "api"), ("docs", "archive"), ("wiki", "docs")])
  expect history.forwarding().sorted_rules() == [rule("wiki", "docs")]
  expect history.forwarding_favoring(0).sorted_rules() == [rule("wiki", "docs")]
  expect history.between(0, 3).sorted_rules()
    == [rule("docs", "archive"), rule("docs/api", "api"), rule("wiki", "docs")]
}

test "a folder that's lifted into its parent gets no redirect" {
  history = history_of([("docs/v1", "docs")])
  expect history.forwarding().sorted_rules() == []
  expect history.forwarding_favoring(0).sorted_rules() == []
  expect history.between(0, 1).sorted_rules() == [rule("docs/v1", "docs")]
  expect history.between(1, 0).sorted_rules() == [rule("docs", "docs/v1")]
}

test "a lifted folder's children get redirects if they're moved by name" {
  var history = History<Text>.new()
  history.add_move(table_of([("docs/v1/api", "docs/api"), ("docs/v1/faq", "docs/faq")]))
  expect history.forwarding().sorted_rules()
    == [rule("docs/v1/api", "docs/api"), rule("docs/v1/faq", "docs/faq")]
}

test "a vacated name can't be moved again, and merging it moves nothing" {
  var history = history_of([("current", "v1")])
  again = table_of([("current", "v2")])
  expect history.add_move(again) fails UnusedBranch { prefix: ["current"] }

  history.add_merge(again)
  expect history.version() == 2 and history.between(1, 2).sorted_rules() == []
  expect history.forwarding().sorted_rules() == [rule("current", "v1")]
}

test "the table that undoes a move can be refused as a move, but is accepted as a merge" {
  var history = History<Text>.new()
  history.add_move(table_of([("docs", "archive"), ("docs/api", "docs/api")]))
  undo = history.between(1, 0)
  expect undo.sorted_rules() == [rule("archive", "docs")]
  expect history.add_move(undo) fails TargetTaken { path: ["docs", "api"], step: 1 }

  history.add_merge(undo)
  expect history.between(0, 2).sorted_rules() == [] and history.between(2, 0).sorted_rules() == []
  expect history.forwarding().sorted_rules() == [rule("archive", "docs")]
}

test "an implied rule doesn't protect its path from a later move" {
  var history = History<Text>.new()
  history.add_move(table_of([("a", "b"), ("a/x", "b/x")]))
  history.add_move(table_of([("c", "b/x")]))
  expect not history.in_use(0).has(path("a/x"))
  expect history.forwarding().apply(path("a/x")) == history.forwarding().apply(path("c"))
}
