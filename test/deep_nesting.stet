// Records moves that nest folders deep, checks the tables, and limits each call. This runs them at
// half size, and slow/deep_nesting.stet at the size that README.md gives times for.
import renaming { Renaming, Rule }
import ./checks { check, record, timed }

// Checks the first and last versions' tables against `rules`, and returns the forwarding table.
fn follow(name: Str, moves: [Rule<Text>], rules: [Rule<Text>], limit: Duration) -> Renaming<Text> {
  steps = moves.map(rule => Renaming.of([rule]))
  history = timed("{name}, record", limit, () => record(steps))

  forward = timed("{name}, forward", limit, () => history.between(0, moves.size) catch _ { none })
  check("{name}, forward", forward.rules() == Set.of(rules))

  back = timed("{name}, back", limit, () => history.between(moves.size, 0) catch _ { none })
  turned = rules.map(rule => Rule { from: rule.to, to: rule.from })
  check("{name}, back", back.rules() == Set.of(turned))

  redirects = timed("{name}, forwarding", limit, () => some(history.forwarding()))
  check("{name}, forwarding", rules.all(rule => {
    redirects.apply(rule.to) == rule.to and redirects.apply(rule.from) != rule.from
  }))

  redirects
}

fn prevs(count: Int) -> List<Text> {
  require count >= 0

  List.filled_by(count, _ => "prev")
}

// Each folder is put under the next one and renamed, and then the top one is renamed until there
// are `move_count` moves.
pub fn nested_folders(depth: Size, move_count: Size, limit: Duration) {
  var moves = List<Rule<Text>>(), rules = List<Rule<Text>>()
  for i in 1..depth {
    moves.push(Rule { from: ["f{i}"], to: ["f{i + 1}", "f{i}"] })
    moves.push(Rule { from: ["f{i + 1}", "f{i}"], to: ["f{i + 1}", "prev"] })
  }

  top = depth + move_count - moves.size
  for i in depth..top { moves.push(Rule { from: ["f{i}"], to: ["f{i + 1}"] }) }
  for i in 1..=depth {
    rules.push(Rule { from: ["f{i}"], to: ["f{top}"] + prevs(depth - i) })
  }

  redirects = follow("nested folders", moves, rules, limit)
  check("nested folders, forwarding", redirects.rules().size == move_count)
}

// Each release pushes all the earlier ones down a level.
pub fn releases(count: Size, limit: Duration) {
  var moves = List<Rule<Text>>(), rules = List<Rule<Text>>()
  for i in 0..count {
    moves.push(Rule { from: ["docs"], to: ["docs", "prev"] })
    moves.push(Rule { from: ["drafts", "r{i}"], to: ["docs", "current"] })
    rules.push(Rule { from: ["drafts", "r{i}"], to: ["docs"] + prevs(count - 1 - i) + ["current"] })
  }

  rules.push(Rule { from: ["docs"], to: ["docs"] + prevs(count) })
  _ = follow("releases", moves, rules, limit)
}

fn main() {
  // Half the size is about an eighth of the work. This leaves room for a slow or busy machine.
  limit = 5s
  nested_folders(depth: 150, move_count: 500, limit)
  releases(count: 250, limit)
}
