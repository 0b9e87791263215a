// Merges inside one branch double its table with each step. An answer that doesn't need that table
// has to stay cheap.
import renaming { History, Meeting, Renaming, Rule }
import tasks
import ./cost { limits, under }
import ./history_model { Plan, history_of }
import ./model { rule, table_of }

fn add_albums(edit history: History<Text>, count: Int) {
  for n in 0..count { history.add_merge(table_of([("photos/album{n}", "photos")])) }
}

// Moves the wiki, and then dissolves each album into its parent.
fn albums(count: Int) -> History<Text> {
  var history = history_of([("wiki", "docs")])
  add_albums(edit history, count)
  history
}

fn cheap_between<S: Key + Copy + Owned>(history: History<S>, from: Int, to: Int) -> Renaming<S> {
  tasks.isolated(limits, f: () => history.between(from, to))
}

test "a move after the albums doesn't take away the tables from before them" {
  var history = albums(each(30, 200))
  history.add_move(table_of([each(("photos/cat", "photos/kitten"), ("inbox", "photos/new"))]))
  expect cheap_between(history, 0, 1).sorted_rules() == [rule("wiki", "docs")]
  expect cheap_between(history, 1, 0).sorted_rules() == [rule("docs", "wiki")]
  expect cheap_between(history, 1, 1).sorted_rules() == []
}

test "going back past the albums is refused, with two paths that meet" {
  count = each(30, 200)
  expect cheap_between(albums(count), count + 1, 0) fails Meeting {
    first: ["photos", "album0"],
    second: ["photos"],
    step: 2,
  }
}

fn cheap_forwarding<S: Key + Copy + Owned>(
  history: History<S>,
  published: Int? = none,
) -> Renaming<S> {
  tasks.isolated(limits, f: () => {
    if published is some(version) {
      history.forwarding_favoring(version)
    } else {
      history.forwarding()
    }
  })
}

fn expect_just_the_wiki(history: History<Text>) {
  for published in [none, some(0), some(2), some(history.version())] {
    expect cheap_forwarding(history, published).sorted_rules() == [rule("wiki", "docs")]
  }
}

test "the albums need no redirects" { expect_just_the_wiki(albums(each(30, 200))) }

test "nor do two folders that are dissolved again and again" {
  var history = history_of([("wiki", "docs")])
  for _ in 0..50 {
    history.add_merge(table_of([("site/drafts", "site")]))
    history.add_merge(table_of([("site/staging", "site")]))
  }

  expect_just_the_wiki(history)
}

test "a move after the albums adds just its own redirect" {
  var history = albums(each(30, 200))
  (from, to) = each(("photos/cat", "photos/kitten"), ("inbox", "photos/new"))
  history.add_move(table_of([(from, to)]))
  expect cheap_forwarding(history).sorted_rules() == [rule(from, to), rule("wiki", "docs")]
}

test "merges still count where a former name leads into them" {
  var history = history_of([("inbox", "photos")])
  add_albums(edit history, 2)
  starts = ["inbox", "inbox/album0", "inbox/album0/album1", "inbox/album1"]
  expect history.forwarding().sorted_rules() == starts.map(from => rule(from, "photos"))
  expect history.between(0, 3) == history.forwarding()
}

fn one_rule(from: [Int], to: [Int]) -> Renaming<Int> { Renaming.of([Rule { from, to }]) }

// Takes the plan's steps inside the branch at `root`, leaving out the moves that are refused.
fn add_inside(edit history: History<Int>, root: [Int], plan: Plan, rounds: Int = 1) {
  for planned in plan.repeat(rounds) {
    moves = Renaming.of(planned.rule_list().map(one => {
      Rule { from: root + under(0, one.from), to: root + under(0, one.to) }
    }))

    if planned.is_move {
      history.add_move(moves) catch _ {}
    } else {
      history.add_merge(moves)
    }
  }
}

// Takes the plan's steps in among merges that double the branch's table 30 times.
fn add_busy_steps(edit history: History<Int>, root: [Int], plan: Plan) {
  add_inside(edit history, root, plan, rounds: 3)
  for n in 0..30 { history.add_merge(one_rule(root + [0, 10 + n], root + [0])) }
  add_inside(edit history, root, plan, rounds: 3)
}

test "no steps in another branch make a table costly, even if its paths go there later" (
  asked: Plan,
  other: Plan,
  goes_there: Bool,
) {
  var alone = History<Int>.new(), history = History<Int>.new()
  add_inside(edit alone, [1], asked)
  add_busy_steps(edit history, [2], other)
  start = history.version()
  add_inside(edit history, [1], asked)
  end = history.version()
  if goes_there { history.add_merge(one_rule([1], [2])) }
  add_busy_steps(edit history, [2], other)

  expect cheap_between(history, start, end) == alone.between(0, end - start)
  back = alone.between(end - start, 0) catch Meeting(_) {
    expect cheap_between(history, end, start) fails Meeting { .. }
    return
  }

  expect cheap_between(history, end, start) == back
}

test "going back is cheap in any history, whether or not it's refused" (plan: Plan, to: u8) {
  var history = History<Int>.new()
  add_inside(edit history, [], plan, rounds: 10)
  add_busy_steps(edit history, [1], plan)
  for from in [history.version() / 2, history.version()] {
    earlier = to % (from + 1)
    _ = cheap_between(history, from, earlier) catch Meeting(found) {
      expect found.first != found.second and earlier < found.step <= from
      continue
    }
  }
}

// Takes busy steps below `root`, and then lifts an untouched branch over them. So every name there
// is in use again, though the moves have ruled some out at earlier versions.
fn churn(edit history: History<Int>, root: Int, plan: Plan) {
  add_busy_steps(edit history, [root, 1], plan)
  history.add_merge(one_rule([root, 2], [root]))
}

test "no steps in a branch make forwarding costly, if no former name is in it or leads there" (
  outside: Plan,
  inside: Plan,
) {
  var alone = History<Int>.new(), history = History<Int>.new()
  add_inside(edit alone, [1], outside, rounds: 2)
  add_inside(edit history, [1], outside)
  published = history.version()
  churn(edit history, 2, inside)
  add_inside(edit history, [1], outside)

  expect cheap_forwarding(history) == alone.forwarding()
  expect cheap_forwarding(history, published) == alone.forwarding_favoring(published)
}

test "a name's other holders don't make forwarding costly, wherever they went" (
  inside: Plan,
  is_merged: Bool,
) {
  // The name 1 is held first by what becomes 2, and then by what was 3 and becomes 4.
  var history = History<Int>.new()
  history.add_move(one_rule([1], [2]))
  history.add_move(one_rule([3], [1]))
  if is_merged {
    history.add_merge(one_rule([1], [4]))
  } else {
    history.add_move(one_rule([1], [4]))
  }

  var latest = copy history
  churn(edit latest, 2, inside)
  expect cheap_forwarding(latest) == history.forwarding()

  // With 3 in use again, only the latest holder of 1 leads to 4.
  history.add_merge(one_rule([5, 0], [3]))
  var first = copy history
  churn(edit first, 4, inside)
  expect cheap_forwarding(first, 0) == history.forwarding_favoring(0)
}
