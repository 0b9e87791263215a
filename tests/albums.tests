// Merges inside one branch double its table with each step. An answer that doesn't need that table
// has to stay cheap.
import renaming { History, Renaming }
import tasks
import ./cost { limits }
import ./history_model { history_of }
import ./model { rule, table_of }

fn add_albums(edit history: History<Text>, count: Int) {
  for n in 0..count { history.add_merge(table_of([("photos/album{n}", "photos")])) }
}

// Moves the wiki, and then dissolves each album into its parent.
fn albums(count: Int) -> History<Text> {
  var history = history_of([("wiki", "docs")])
  add_albums(edit history, count)
  history
}

fn cheap_between<S: Key + Copy + Owned>(history: History<S>, from: Int, to: Int) -> Renaming<S> {
  tasks.isolated(limits, f: () => history.between(from, to))
}

test "a move after the albums doesn't take away the tables from before them" {
  var history = albums(each(30, 200))
  history.add_move(table_of([each(("photos/cat", "photos/kitten"), ("inbox", "photos/new"))]))
  expect cheap_between(history, 0, 1).sorted_rules() == [rule("wiki", "docs")]
  expect cheap_between(history, 1, 0).sorted_rules() == [rule("docs", "wiki")]
  expect cheap_between(history, 1, 1).sorted_rules() == []
}
