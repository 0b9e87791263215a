// Merges inside one branch can double its table with each step. A table between two versions stays
// cheap if the steps between them leave that branch alone, and going back is always cheap.
import renaming { History, Meeting, Renaming }
import tasks
import /tests/history_model { Plan }
import /tests/model { rule, table_of }
import ./helpers { add_busy_steps, add_inside, albums, limits, one_rule }

fn cheap_between<S: Key + Copy + Owned>(history: History<S>, from: Int, to: Int) -> Renaming<S> {
  tasks.isolated(limits, f: () => history.between(from, to))
}

test "a move after many merges doesn't make the tables from before them costly" {
  var history = albums(each(30, 200))
  history.add_move(table_of([each(("photos/cat", "photos/kitten"), ("inbox", "photos/new"))]))
  expect cheap_between(history, 0, 1).sorted_rules() == [rule("wiki", "docs")]
  expect cheap_between(history, 1, 0).sorted_rules() == [rule("docs", "wiki")]
  expect cheap_between(history, 1, 1).sorted_rules() == []
}

test "going back past many merges is refused, with two paths that meet" {
  count = each(30, 200)
  expect cheap_between(albums(count), count + 1, 0) fails Meeting {
    first: ["photos", "album0"],
    second: ["photos"],
    step: 2,
  }
}

test "no steps in another branch make a table costly, even if its paths go there later" (
  asked: Plan,
  other: Plan,
  goes_there: Bool,
) {
  var alone = History<Int>.new(), history = History<Int>.new()
  add_inside(edit alone, [1], asked)
  add_busy_steps(edit history, [2], other)
  start = history.version()
  add_inside(edit history, [1], asked)
  end = history.version()
  if goes_there { history.add_merge(one_rule([1], [2])) }
  add_busy_steps(edit history, [2], other)

  expect cheap_between(history, start, end) == alone.between(0, end - start)
  back = alone.between(end - start, 0) catch Meeting(_) {
    expect cheap_between(history, end, start) fails Meeting { .. }
    return
  }

  expect cheap_between(history, end, start) == back
}

test "going back is cheap in any history, whether or not it's refused" (plan: Plan, to: u8) {
  var history = History<Int>.new()
  add_inside(edit history, [], plan, rounds: 10)
  add_busy_steps(edit history, [1], plan)
  for from in [history.version() / 2, history.version()] {
    earlier = to % (from + 1)
    _ = cheap_between(history, from, earlier) catch Meeting(found) {
      expect found.first != found.second and earlier < found.step <= from
      continue
    }
  }
}
