// Merges inside one branch can double its table with each step. A forwarding table stays cheap if
// no former name is in that branch, or leads into it.
import renaming { History, Renaming }
import tasks
import /tests/history_model { Plan, history_of }
import /tests/model { rule, table_of }
import ./helpers { add_albums, add_busy_steps, add_inside, albums, limits, one_rule }

fn cheap_forwarding<S: Key + Copy + Owned>(
  history: History<S>,
  published: Int? = none,
) -> Renaming<S> {
  tasks.isolated(limits, f: () => {
    if published is some(version) {
      history.forwarding_favoring(version)
    } else {
      history.forwarding()
    }
  })
}

fn expect_just_the_wiki(history: History<Text>) {
  for published in [none, some(0), some(2), some(history.version())] {
    expect cheap_forwarding(history, published).sorted_rules() == [rule("wiki", "docs")]
  }
}

test "albums that are dissolved into their parent need no redirects" {
  expect_just_the_wiki(albums(each(30, 200)))
}

test "two folders that are dissolved into their parent again and again need no redirects" {
  var history = history_of([("wiki", "docs")])
  for _ in 0..50 {
    history.add_merge(table_of([("site/drafts", "site")]))
    history.add_merge(table_of([("site/staging", "site")]))
  }

  expect_just_the_wiki(history)
}

test "a move after many merges adds just its own redirect" {
  var history = albums(each(30, 200))
  (from, to) = each(("photos/cat", "photos/kitten"), ("inbox", "photos/new"))
  history.add_move(table_of([(from, to)]))
  expect cheap_forwarding(history).sorted_rules() == [rule(from, to), rule("wiki", "docs")]
}

test "merges still count where a former name leads into them" {
  var history = history_of([("inbox", "photos")])
  add_albums(edit history, 2)
  starts = ["inbox", "inbox/album0", "inbox/album0/album1", "inbox/album1"]
  expect history.forwarding().sorted_rules() == starts.map(from => rule(from, "photos"))
  expect history.between(0, 3) == history.forwarding()
}

// Takes busy steps below `root`, and then lifts an untouched branch over them. So every name there
// is in use again, though the moves have ruled some out at earlier versions.
fn churn(edit history: History<Int>, root: Int, plan: Plan) {
  add_busy_steps(edit history, [root, 1], plan)
  history.add_merge(one_rule([root, 2], [root]))
}

test "no steps in a branch make forwarding costly, if no former name is in it or leads there" (
  outside: Plan,
  inside: Plan,
) {
  var alone = History<Int>.new(), history = History<Int>.new()
  add_inside(edit alone, [1], outside, rounds: 2)
  add_inside(edit history, [1], outside)
  published = history.version()
  churn(edit history, 2, inside)
  add_inside(edit history, [1], outside)

  expect cheap_forwarding(history) == alone.forwarding()
  expect cheap_forwarding(history, published) == alone.forwarding_favoring(published)
}

test "a name's other holders don't make forwarding costly, wherever they went" (
  inside: Plan,
  is_merged: Bool,
) {
  // The name 1 is held first by what becomes 2, and then by what was 3 and becomes 4.
  var history = History<Int>.new()
  history.add_move(one_rule([1], [2]))
  history.add_move(one_rule([3], [1]))
  if is_merged {
    history.add_merge(one_rule([1], [4]))
  } else {
    history.add_move(one_rule([1], [4]))
  }

  var latest = copy history
  churn(edit latest, 2, inside)
  expect cheap_forwarding(latest) == history.forwarding()

  // With 3 in use again, only the latest holder of 1 leads to 4.
  history.add_merge(one_rule([5, 0], [3]))
  var first = copy history
  churn(edit first, 4, inside)
  expect cheap_forwarding(first, 0) == history.forwarding_favoring(0)
}
