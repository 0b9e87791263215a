// Calls whose answers are small have to be cheap. Each input here is built from a known answer.
import renaming { Branches, History, Renaming, Rule }
import tasks
import ./history_model { Plan }
import ./model { Draft, Letter, SafeSteps, paths_up_to, rule, rules_for, rules_of, table_of }

// A test fails if it goes over these. It counts time in steps, so a slow machine makes no
// difference.
pub const limits = tasks.Limits { cpu: :total(1s), memory: 64 << 20 }

test "forty versions of a folder, each rolled back in turn, collapse to nothing" {
  history = List.filled_by(40, n => table_of([("docs", "docs/v{n}")]))
  series = history + history.reversed().map(step => step.inverse())
  expect tasks.isolated(limits, f: () => Renaming.chain(series)) == Renaming.identity()
}

test "any long history that's rolled back is cheap to collapse" (steps: SafeSteps) {
  history = steps.map(step => Renaming.of(rules_for(step))).repeat(30)
  series = history + history.reversed().map(step => step.inverse())
  expect tasks.isolated(limits, f: () => Renaming.chain(series)) == Renaming.identity()
}

// The same rules, acting inside the branch at `root`.
fn inside(root: Letter, draft: Draft) -> Renaming<Letter> {
  Renaming.of(rules_of(draft).map(rule => Rule { from: [root] + rule.from, to: [root] + rule.to }))
}

test "any steps inside an emptied branch are cheap, wherever they come in a series" (
  one: Draft,
  two: Draft,
  start: u8,
) {
  empty_out = Renaming.of([Rule<Letter> { from: [:a], to: [:b] }])
  series = [Renaming<Letter>.identity()].repeat(start)
    + [empty_out]
    + [inside(:a, one), inside(:a, two)].repeat(100)
  expect tasks.isolated(limits, f: () => Renaming.chain(series)) == empty_out
}

pub fn under(root: Int, path: [Letter]) -> List<Int> { [root] + path.map(letter => Int(letter)) }

// Merges the branches 1, 2 and so on into branch 0. Each has the draft's rules on the way.
fn merge_copies(draft: Draft, copies: Size) -> Renaming<Int> {
  var rules = rules_of(draft)
  if not rules.any(rule => rule.from.is_empty()) { rules.push(Rule { from: [], to: [] }) }
  Renaming.of(List.filled_by(copies, n => n + 1).flat_map(root => {
    rules.map(rule => Rule { from: under(root, rule.from), to: under(0, rule.to) })
  }))
}

test "places that a large merge doesn't reach are cheap to move and to trace" (draft: Draft) {
  (small, large) = (merge_copies(draft, 1), merge_copies(draft, 3000))
  reached = small.image(Branches.of([[1]]))
  gaps = paths_up_to(3).map(path => under(0, path)).filter(place => not reached.has(place))
  if gaps.is_empty() { return }

  // Another branch is moved into each gap, so that moving the places leaves holes inside holes.
  fill = Renaming.of(List.filled_by(gaps.size, n => Rule { from: [-1, n], to: gaps[n] }))
  places = List.filled_by(3000, n => gaps[n % gaps.size] + [10 + n])
  next = Renaming.of(places.map(from => Rule { from, to: [-2] + from }))
  set = Branches.of(places)
  (once, twice, behind) = tasks.isolated(limits, f: () => {
    filled = large.then(fill)
    moved = filled.then(next)
    (moved, moved.then(next), filled.preimage(set))
  })

  // The other copies only add their own rules.
  expect once.rules() == large.rules().union(small.then(fill).then(next).rules())
  expect twice == once and behind == small.then(fill).preimage(set)
}

// Asks a history without merges for everything, and returns whether the answers fit together.
fn is_consistent(history: History<Letter>) -> Bool {
  latest = history.version()
  (forward, back) = (history.between(0, latest), history.between(latest, 0))
  (used, redirects) = (history.in_use(0), history.forwarding())
  (present, favoring) = (history.in_use(latest), history.forwarding_favoring(0))
  used.included().all(root => {
    end = forward.apply(root)
    back.apply(end) == root
      and history.names(end).has(root)
      and redirects.apply(end) == end
      and favoring.apply(root) == if present.has(root) { copy root } else { end }
  })
}

test "any forty moves are cheap to record and to ask about" (plan: Plan) {
  tables = plan.map(planned => planned.moves())
  expect tasks.isolated(limits, f: () => {
    var history = History<Letter>.new()
    for moves in tables.repeat(40) {
      if history.version() < 40 {
        history.add_move(moves) catch _ {}
      }
    }

    is_consistent(history)
  })
}

test "merges whose table is too large to build are still cheap to record" {
  lift = table_of([("a", ""), ("b", "")])
  expect tasks.isolated(limits, f: () => {
    var history = History<Text>.new()
    for _ in 0..100 { history.add_merge(lift) }
    history.in_use(0) == Branches.everything() and history.between(0, 1) == lift
  })
}

// A few letters, which are repeated to make a long path.
type Pattern = List<Letter> where 1 <= it.size <= 4

// Branches that leave one long path, one at each depth.
fn side_branches(spine: [Int]) -> List<List<Int>> {
  List.filled_by(spine.size, depth => spine[..depth] + [-1])
}

test "finding a long path's rule or branch takes one pass, whatever the other prefixes' lengths" (
  pattern: Pattern,
  other: Pattern,
) {
  spine = pattern.map(letter => Int(letter)).repeat(600)[..600].list()
  beside = [-2] + other.map(letter => Int(letter)).repeat(600)[..600]
  roots = side_branches(spine) + List.filled_by(600, depth => beside[..depth + 1].list())
  set = Branches.of(side_branches(spine))
  moves = Renaming.of(List.filled_by(roots.size, n => Rule { from: roots[n], to: [-3, n] }))
  expect tasks.isolated(limits, f: () => {
    List
      .filled_by(1000, n => spine + [n])
      .all(path => { not set.has(path) and moves.apply(path) == path })
  })
}

fn numbered(count: Size, rule_for: fn(Int) -> Rule<Text>) -> Renaming<Text> {
  Renaming.of(List.filled_by(count, rule_for))
}

fn gather(count: Size) -> Renaming<Text> { numbered(count, n => rule("users/u{n}", "shared")) }

fn shift(count: Size) -> Renaming<Text> {
  numbered(count, n => rule("shared/p{n}", "shared/p{(n + 1) % count}"))
}

test "a large merge, and then a step that's undone, collapse to the merge's rules" {
  first = each<List<Rule<Text>>>([], [rule("a", "b")])
  (merge, turn, last) = (gather(5000), shift(5000), table_of([("wiki", "docs")]))
  series = first.map(one => Renaming.of([one])) + [merge, turn, turn.inverse(), last]
  expect tasks.isolated(limits, f: () => Renaming.chain(series)).rules()
    == merge.rules().union(last.rules()).union(Set.of(first))
}

test "a history of a large merge and a move that's undone has just the merge's rules" {
  var history = History<Text>.new()
  history.add_merge(gather(5000))
  history.add_move(shift(5000))
  history.add_move(shift(5000).inverse())
  expect tasks.isolated(limits, f: () => history.between(0, 3)) == gather(5000)
  expect tasks.isolated(limits, f: () => history.forwarding()) == gather(5000)
}

// Takes the steps in each of 1,000 places inside branch 0, and then undoes them.
fn done_and_undone(steps: SafeSteps) -> List<Renaming<Int>> {
  done = steps.first_items(3).map(step => Renaming.of(List.filled_by(1000, n => n).flat_map(n => {
    rules_for(step)
      .map(rule => Rule { from: [0] + under(n, rule.from), to: [0] + under(n, rule.to) })
  })))

  done + done.reversed().map(step => step.inverse())
}

// Moves branches that no other step touches.
fn unrelated(first: Int, count: Size) -> List<Renaming<Int>> {
  List.filled_by(count, n => Renaming.of([Rule { from: [-1, first + n], to: [-2, first + n] }]))
}

type Few = Size where it <= 9

test "any steps that are undone after a large merge are cheap, whatever comes before and after" (
  steps: SafeSteps,
  before: Few,
  during: Few,
  after: Few,
) {
  (detour, merge) = (done_and_undone(steps), merge_copies([], 1000))
  (early, middle, late) = (unrelated(0, before), unrelated(10, during), unrelated(20, after))
  half = detour.size / 2
  series = early + [merge] + detour[..half] + middle + detour[half..] + late
  wanted = Renaming.chain(early + [merge] + middle + late)
  expect tasks.isolated(limits, f: () => Renaming.chain(series)) == wanted
}

test "any steps that are undone after a large merge are cheap in a history" (steps: SafeSteps) {
  merge = merge_copies([], 1000)
  var history = History<Int>.new()
  for step in [merge] + done_and_undone(steps) { history.add_merge(step) }
  expect tasks.isolated(limits, f: () => history.between(0, history.version())) == merge
  expect tasks.isolated(limits, f: () => history.forwarding()) == merge
}
