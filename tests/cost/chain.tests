// Collapsing a series is cheap if its result is small, whatever the steps make on the way.
import renaming { Renaming, Rule }
import tasks
import /tests/model { Draft, SafeSteps, rule, rules_for, rules_of, table_of }
import ./helpers { done_and_undone, gather, limits, merge_copies, one_rule, rules_under, shift }

test "forty versions of a folder, each rolled back in turn, collapse to nothing" {
  history = List.filled_by(40, n => table_of([("docs", "docs/v{n}")]))
  series = history + history.reversed().map(step => step.inverse())
  expect tasks.isolated(limits, f: () => Renaming.chain(series)) == Renaming.identity()
}

test "any long history that's rolled back is cheap to collapse" (steps: SafeSteps) {
  history = steps.map(step => Renaming.of(rules_for(step))).repeat(30)
  series = history + history.reversed().map(step => step.inverse())
  expect tasks.isolated(limits, f: () => Renaming.chain(series)) == Renaming.identity()
}

test "any steps inside an emptied branch are cheap, wherever they come in a series" (
  one: Draft,
  two: Draft,
  start: u8,
) {
  empty_out = one_rule([0], [1])
  inside = [one, two].map(draft => Renaming.of(rules_under(rules_of(draft), [0], [0])))
  series = [Renaming<Int>.identity()].repeat(start) + [empty_out] + inside.repeat(100)
  expect tasks.isolated(limits, f: () => Renaming.chain(series)) == empty_out
}

test "a large merge, and then a step that's undone, collapse to the merge's rules" {
  first = each<List<Rule<Text>>>([], [rule("a", "b")])
  (merge, turn, last) = (gather(5000), shift(5000), table_of([("wiki", "docs")]))
  series = first.map(one => Renaming.of([one])) + [merge, turn, turn.inverse(), last]
  expect tasks.isolated(limits, f: () => Renaming.chain(series)).rules()
    == merge.rules().union(last.rules()).union(Set.of(first))
}

// Moves branches that no other step touches.
fn unrelated(first: Int, count: Size) -> List<Renaming<Int>> {
  List.filled_by(count, n => Renaming.of([Rule { from: [-1, first + n], to: [-2, first + n] }]))
}

type Few = Size where it <= 9

test "any steps that are undone after a large merge are cheap, whatever comes before and after" (
  steps: SafeSteps,
  before: Few,
  during: Few,
  after: Few,
) {
  (detour, merge) = (done_and_undone(steps), merge_copies([], 1000))
  (early, middle, late) = (unrelated(0, before), unrelated(10, during), unrelated(20, after))
  half = detour.size / 2
  series = early + [merge] + detour[..half] + middle + detour[half..] + late
  wanted = Renaming.chain(early + [merge] + middle + late)
  expect tasks.isolated(limits, f: () => Renaming.chain(series)) == wanted
}
