import renaming { History, Meeting, NoSuchVersion, Renaming }
import ./history_model { Plan, Step, followed, history_of, is_used, probes, record, rules_sending }
import ./model { Letter, path, rule, table_of }

test "two moves are followed forward and backward" {
  history = history_of([("src", "lib"), ("lib/tests", "tests")])
  expect history.between(0, 2).sorted_rules() == [rule("src", "lib"), rule("src/tests", "tests")]
  expect history.between(2, 0).sorted_rules() == [rule("lib", "src"), rule("tests", "src/tests")]
  expect history.between(2, 1).sorted_rules() == [rule("tests", "lib/tests")]
  expect history.between(1, 1).sorted_rules() == []
}

test "both versions have to exist" {
  history = history_of([("src", "lib"), ("lib/tests", "tests")])
  expect history.between(0, 3) fails NoSuchVersion { version: 3, latest: 2 }
  expect history.between(-1, 2) fails NoSuchVersion { version: -1, latest: 2 }
  expect history.between(4, 3) fails NoSuchVersion { version: 4, latest: 2 }
}

test "a move with one target inside another is undone" {
  var history = History<Text>.new()
  history.add_move(table_of([("src", "lib"), ("tests", "lib/tests")]))
  expect history.between(1, 0).sorted_rules() == [rule("lib", "src"), rule("lib/tests", "tests")]
}

test "a name can be used again" {
  history = history_of([("docs", "archive"), ("wiki", "docs")])
  expect history.between(0, 2).sorted_rules() == [rule("docs", "archive"), rule("wiki", "docs")]
}

test "a branch that was pushed down is lifted back" {
  expect history_of([("docs", "docs/v1")]).between(1, 0).sorted_rules() == [rule("docs/v1", "docs")]
}

test "a prefix that's out of use gets no rule, and the branches below it do" {
  history = history_of([("a", "z"), ("x", "a/x"), ("y", "a/y"), ("a", "b")])
  expect history.between(3, 4).sorted_rules() == [rule("a/x", "b/x"), rule("a/y", "b/y")]
}

test "going back past a merge is refused, with the step at which two paths meet" {
  var history = history_of([("a", "b")])
  history.add_merge(table_of([("b", "c")]))
  history.add_move(table_of([("c", "d")]))
  expect history.between(0, 3).sorted_rules() == [rule("a", "d"), rule("c", "d")]
  expect history.between(3, 2).sorted_rules() == [rule("d", "c")]
  expect history.between(3, 0) fails Meeting { first: ["a"], second: ["c"], step: 2 }
  expect "{Meeting<Int> { first: [1], second: [2], step: 3 }}" == "[1] and [2] meet at step 3"
}

test "a merge into an empty place can be undone" {
  var history = history_of([("a", "b")])
  history.add_merge(table_of([("c", "a")]))
  expect history.between(2, 0).sorted_rules() == [rule("a", "c"), rule("b", "a")]
}

fn expect_real(meeting: Meeting<Letter>, steps: [Step], earlier: Int, later: Int) {
  Meeting { first, second, step } = meeting
  expect is_used(steps, earlier, first) and is_used(steps, earlier, second)
  expect earlier < step <= later
  expect followed(steps[earlier..step - 1], first) != followed(steps[earlier..step - 1], second)
  expect followed(steps[earlier..step], first) == followed(steps[earlier..step], second)
}

test "the tables between all versions are the model's" (plan: Plan) {
  (history, steps) = record(plan)
  for earlier, paths in probes(steps) {
    used = paths.keys().filter(start => is_used(steps, earlier, start))
    for later in earlier..=steps.size {
      ends = Map.of(used, start => (start, followed(steps[earlier..later], start)))
      expect history.between(earlier, later).rules() == rules_sending(ends)

      back = history.between(later, earlier) catch Meeting(found) {
        expect_real(found, steps, earlier, later)
        continue
      }

      starts = Map.of_pairs(ends.map((start, end) => (end, start)))
      expect starts.size == ends.size and back.rules() == rules_sending(starts)
    }
  }
}

test "without merges, every table exists and has no more rules than the steps" (plan: Plan) {
  (history, steps) = record(plan.map(planned => history_model.Planned { ..planned, is_move: true }))
  for from in 0..=steps.size {
    for to in 0..=steps.size {
      moves = history.between(from, to)
      expect moves.rules().size <= steps.sum(step => step.rules.size)
      expect moves.image(history.in_use(from)) == history.in_use(to)
    }
  }
}
