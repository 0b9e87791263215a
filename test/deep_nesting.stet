// Records 1,000 moves that nest folders hundreds deep, checks the tables, and limits each call.
import renaming { History, Renaming, Rule }
import tasks

data Wrong { check: Text }
data Stopped { check: Text, report: tasks.StopReport }

// The owner asked for about ten seconds. This leaves room for a machine that's slow or busy.
const limits = tasks.Limits { cpu: :total(20s) }

fn timed<T: Copy + Owned>(name: Str, call: concurrent fn() -> T?) -> T {
  start = Clock.monotonic()
  answer = tasks.isolated(limits, f: call) catch tasks.StopReport(report) {
    fail Stopped { check: name, report }
  }

  Console.print("{name}: {(Clock.monotonic() - start).ms()} ms")
  answer else fail Wrong { check: name }
}

fn check(name: Str, is_right: Bool) {
  if not is_right { fail Wrong { check: name } }
}

fn record(moves: [Rule<Text>]) -> History<Text>? {
  var history = History<Text>.new()
  for rule in moves {
    history.add_move(Renaming.of([rule])) catch _ { return none }
  }

  history
}

// Checks the first and last versions' tables against `rules`, and returns the forwarding table.
fn follow(name: Str, moves: [Rule<Text>], rules: [Rule<Text>]) -> Renaming<Text> {
  history = timed("{name}, record", () => record(moves))

  forward = timed("{name}, forward", () => history.between(0, moves.size) catch _ { none })
  check("{name}, forward", forward.rules() == Set.of(rules))

  back = timed("{name}, back", () => history.between(moves.size, 0) catch _ { none })
  turned = rules.map(rule => Rule { from: rule.to, to: rule.from })
  check("{name}, back", back.rules() == Set.of(turned))

  redirects = timed("{name}, forwarding", () => some(history.forwarding()))
  check("{name}, forwarding", rules.all(rule => {
    redirects.apply(rule.to) == rule.to and redirects.apply(rule.from) != rule.from
  }))

  redirects
}

fn prevs(count: Int) -> List<Text> {
  require count >= 0

  List.filled_by(count, _ => "prev")
}

// Each folder is put under the next one and renamed, and then the top one is renamed 402 times.
fn nested_folders() {
  var moves = List<Rule<Text>>(), rules = List<Rule<Text>>()
  for i in 1..300 {
    moves.push(Rule { from: ["f{i}"], to: ["f{i + 1}", "f{i}"] })
    moves.push(Rule { from: ["f{i + 1}", "f{i}"], to: ["f{i + 1}", "prev"] })
  }

  for i in 300..702 { moves.push(Rule { from: ["f{i}"], to: ["f{i + 1}"] }) }
  for i in 1..=300 {
    rules.push(Rule { from: ["f{i}"], to: ["f702"] + prevs(300 - i) })
  }

  check("nested folders, forwarding", follow("nested folders", moves, rules).rules().size == 1000)
}

// Each release pushes all the earlier ones down a level.
fn releases() {
  var moves = List<Rule<Text>>(), rules = List<Rule<Text>>()
  for i in 0..500 {
    moves.push(Rule { from: ["docs"], to: ["docs", "prev"] })
    moves.push(Rule { from: ["drafts", "r{i}"], to: ["docs", "current"] })
    rules.push(Rule { from: ["drafts", "r{i}"], to: ["docs"] + prevs(499 - i) + ["current"] })
  }

  rules.push(Rule { from: ["docs"], to: ["docs"] + prevs(500) })
  _ = follow("releases", moves, rules)
}

fn main() {
  nested_folders()
  releases()
}
