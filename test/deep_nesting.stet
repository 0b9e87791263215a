// Records 1,000 moves that nest folders hundreds deep, checks the tables, and limits each call.
import renaming { Renaming, Rule }
import ./checks { check, record, timed }

// Each call should take under ten seconds. This leaves room for a machine that's slow or busy.
const limit = 20s

// Checks the first and last versions' tables against `rules`, and returns the forwarding table.
fn follow(name: Str, moves: [Rule<Text>], rules: [Rule<Text>]) -> Renaming<Text> {
  steps = moves.map(rule => Renaming.of([rule]))
  history = timed("{name}, record", limit, () => record(steps))

  forward = timed("{name}, forward", limit, () => history.between(0, moves.size) catch _ { none })
  check("{name}, forward", forward.rules() == Set.of(rules))

  back = timed("{name}, back", limit, () => history.between(moves.size, 0) catch _ { none })
  turned = rules.map(rule => Rule { from: rule.to, to: rule.from })
  check("{name}, back", back.rules() == Set.of(turned))

  redirects = timed("{name}, forwarding", limit, () => some(history.forwarding()))
  check("{name}, forwarding", rules.all(rule => {
    redirects.apply(rule.to) == rule.to and redirects.apply(rule.from) != rule.from
  }))

  redirects
}

fn prevs(count: Int) -> List<Text> {
  require count >= 0

  List.filled_by(count, _ => "prev")
}

// Each folder is put under the next one and renamed, and then the top one is renamed 402 times.
fn nested_folders() {
  var moves = List<Rule<Text>>(), rules = List<Rule<Text>>()
  for i in 1..300 {
    moves.push(Rule { from: ["f{i}"], to: ["f{i + 1}", "f{i}"] })
    moves.push(Rule { from: ["f{i + 1}", "f{i}"], to: ["f{i + 1}", "prev"] })
  }

  for i in 300..702 { moves.push(Rule { from: ["f{i}"], to: ["f{i + 1}"] }) }
  for i in 1..=300 {
    rules.push(Rule { from: ["f{i}"], to: ["f702"] + prevs(300 - i) })
  }

  check("nested folders, forwarding", follow("nested folders", moves, rules).rules().size == 1000)
}

// Each release pushes all the earlier ones down a level.
fn releases() {
  var moves = List<Rule<Text>>(), rules = List<Rule<Text>>()
  for i in 0..500 {
    moves.push(Rule { from: ["docs"], to: ["docs", "prev"] })
    moves.push(Rule { from: ["drafts", "r{i}"], to: ["docs", "current"] })
    rules.push(Rule { from: ["drafts", "r{i}"], to: ["docs"] + prevs(499 - i) + ["current"] })
  }

  rules.push(Rule { from: ["docs"], to: ["docs"] + prevs(500) })
  _ = follow("releases", moves, rules)
}

fn main() {
  nested_folders()
  releases()
}
