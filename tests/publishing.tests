import renaming { History, NoSuchVersion, Renaming }
import ./history_model { Plan, followed, history_of, is_used, latest_places, record, rules_sending }
import ./model { path, rule, table_of }

test "a name that was used twice goes to its holder at the published version" {
  history = history_of([("docs", "manual"), ("drafts", "docs"), ("docs", "blog")])
  expect history.forwarding_favoring(0).sorted_rules()
    == [rule("docs", "manual"), rule("drafts", "blog")]

  latest = [rule("docs", "blog"), rule("drafts", "blog")]
  expect history.forwarding_favoring(each(1, 2, 3)).sorted_rules() == latest
  expect history.forwarding().sorted_rules() == latest
}

test "names from after the published version are forwarded too" {
  history =
    history_of([("docs", "manual"), ("drafts", "docs"), ("docs", "blog"), ("manual", "guide")])
  expect history.forwarding_favoring(0).sorted_rules()
    == [rule("docs", "guide"), rule("drafts", "blog"), rule("manual", "guide")]
}

test "a child that the published folder didn't have goes to its latest holder" {
  history =
    history_of([("docs/api", "api"), ("docs", "manual"), ("drafts", "docs"), ("docs", "blog")])
  expect history.forwarding_favoring(0).sorted_rules()
    == [rule("docs", "manual"), rule("docs/api", "api"), rule("drafts", "blog")]
  expect history.forwarding_favoring(1).sorted_rules()
    == [rule("docs", "manual"), rule("docs/api", "blog/api"), rule("drafts", "blog")]
}

test "only the published version itself is favored" {
  history = history_of([("a", "tmp"), ("tmp", "b"), ("c", "tmp"), ("tmp", "d")])
  expect history.forwarding_favoring(1).sorted_rules()
    == [rule("a", "b"), rule("c", "d"), rule("tmp", "b")]
  expect history.forwarding_favoring(each(0, 2, 3, 4)).sorted_rules()
    == [rule("a", "b"), rule("c", "d"), rule("tmp", "d")]
}

test "a merge is no reason to refuse" {
  var history = history_of([("a", "b")])
  history.add_merge(table_of([("c", "a")]))
  history.add_merge(table_of([("a", "d")]))
  expect history.forwarding_favoring(0).sorted_rules() == [rule("a", "b"), rule("c", "d")]
  expect history.forwarding_favoring(2).sorted_rules() == [rule("a", "d"), rule("c", "d")]
}

test "the published version has to exist" {
  history = History<Text>.new()
  expect history.forwarding_favoring(0).sorted_rules() == []

  missing = each(1, -1, Int.min_value(), Int.max_value())
  expect history.forwarding_favoring(missing) fails NoSuchVersion { version: missing, latest: 0 }
}

test "a published name that's in use now isn't forwarded" {
  history = history_of([("docs", "archive"), ("wiki", "docs")])
  expect history.forwarding_favoring(0).sorted_rules() == [rule("wiki", "docs")]
  expect history.between(0, 2).apply(path("docs")) == path("archive")
}

test "a swap since the published version doesn't redirect in a circle" {
  var history = History<Text>.new()
  history.add_move(table_of([("a", "b"), ("b", "a")]))
  expect history.forwarding_favoring(0) == Renaming.identity()
}

test "a path in use is held in place below a published name that's forwarded" {
  history =
    history_of([("docs", "manual"), ("drafts", "docs"), ("docs", "blog"), ("faq", "docs/faq")])
  redirects = history.forwarding_favoring(0)
  expect redirects.apply(path("docs/intro")) == path("manual/intro")
  expect redirects.apply(path("docs/faq")) == path("docs/faq")
}

test "the table for each published version is the model's" (plan: Plan) {
  (history, steps) = record(plan)
  latest = latest_places(steps)
  for published in 0..=steps.size {
    var places = copy latest
    for name, _ in latest {
      if is_used(steps, published, name) and not is_used(steps, steps.size, name) {
        places[name] = followed(steps[published..], name)
      }
    }

    expect history.forwarding_favoring(published).rules() == rules_sending(places)
  }
}

test "whatever is published, a name leads in one hop to one of its own holders" (plan: Plan) {
  (history, steps) = record(plan)
  names = latest_places(steps).keys()
  for published in 0..=steps.size {
    redirects = history.forwarding_favoring(published)
    for name in names {
      end = redirects.apply(name)
      expect history.names(end).has(name) and redirects.apply(end) == end
    }
  }
}

test "publishing the latest version is the same as naming none" (plan: Plan) {
  (history, steps) = record(plan)
  expect history.forwarding_favoring(steps.size) == history.forwarding()
}
