// What the tests in this folder share. They check that a call whose answer is small is cheap, so
// each builds a large input from a known answer.
import renaming { History, Renaming, Rule }
import tasks
import /tests/history_model { Plan, history_of }
import /tests/model { Draft, Letter, SafeSteps, rule, rules_for, rules_of, table_of }

// A test fails if it goes over these. It counts time in steps, so a slow machine makes no
// difference.
pub const limits = tasks.Limits { cpu: :total(1s), memory: 64 << 20 }

// The same path, below `root`. Letters become the numbers 0 to 2.
pub fn under(root: [Int], path: [Letter]) -> List<Int> { root + path.map(letter => Int(letter)) }

// The same rules, with their prefixes below `from` and their targets below `to`.
pub fn rules_under(rules: [Rule<Letter>], from: [Int], to: [Int]) -> List<Rule<Int>> {
  rules.map(rule => Rule { from: under(from, rule.from), to: under(to, rule.to) })
}

pub fn one_rule(from: [Int], to: [Int]) -> Renaming<Int> { Renaming.of([Rule { from, to }]) }

fn numbered(count: Size, rule_for: fn(Int) -> Rule<Text>) -> Renaming<Text> {
  Renaming.of(List.filled_by(count, rule_for))
}

// Merges this many folders into one.
pub fn gather(count: Size) -> Renaming<Text> { numbered(count, n => rule("users/u{n}", "shared")) }

// Moves this many names around inside the merged folder.
pub fn shift(count: Size) -> Renaming<Text> {
  numbered(count, n => rule("shared/p{n}", "shared/p{(n + 1) % count}"))
}

// Merges the branches 1, 2 and so on into branch 0. Each has the draft's rules on the way.
pub fn merge_copies(draft: Draft, copies: Size) -> Renaming<Int> {
  var rules = rules_of(draft)
  if not rules.any(rule => rule.from.is_empty()) { rules.push(Rule { from: [], to: [] }) }
  Renaming.of(List.filled_by(copies, n => n + 1).flat_map(root => rules_under(rules, [root], [0])))
}

// Takes the steps in each of 1,000 places inside branch 0, and then undoes them.
pub fn done_and_undone(steps: SafeSteps) -> List<Renaming<Int>> {
  places = List.filled_by(1000, n => n)
  done = steps.first_items(3).map(step => {
    Renaming.of(places.flat_map(n => rules_under(rules_for(step), [0, n], [0, n])))
  })

  done + done.reversed().map(step => step.inverse())
}

pub fn add_albums(edit history: History<Text>, count: Int) {
  for n in 0..count { history.add_merge(table_of([("photos/album{n}", "photos")])) }
}

// Moves the wiki, and then dissolves each album into its parent. Every album doubles the table
// of the steps so far.
pub fn albums(count: Int) -> History<Text> {
  var history = history_of([("wiki", "docs")])
  add_albums(edit history, count)
  history
}

// Takes the plan's steps inside the first child of `root`, leaving out the moves that are refused.
pub fn add_inside(edit history: History<Int>, root: [Int], plan: Plan, rounds: Int = 1) {
  for planned in plan.repeat(rounds) {
    moves = Renaming.of(rules_under(planned.rule_list(), root + [0], root + [0]))
    if planned.is_move {
      history.add_move(moves) catch _ {}
    } else {
      history.add_merge(moves)
    }
  }
}

// Takes the plan's steps in among merges that double the branch's table 30 times.
pub fn add_busy_steps(edit history: History<Int>, root: [Int], plan: Plan) {
  add_inside(edit history, root, plan, rounds: 3)
  for n in 0..30 { history.add_merge(one_rule(root + [0, 10 + n], root + [0])) }
  add_inside(edit history, root, plan, rounds: 3)
}
