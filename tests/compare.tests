import renaming { Renaming, Rule }
import ./model { Draft, Letter, Short, moved, path, paths_up_to, rule, rules_of, table_of }

test "rules that change nothing are dropped" {
  padded = table_of([("a/x/y", "b/x/y"), ("a", "b"), ("c", "c"), ("", ""), ("a/x", "b/x")])
  expect padded.sorted_rules() == [rule("a", "b")]
  expect padded == table_of([("a", "b")])
  expect table_of([("a", "a")]) == Renaming.identity()
}

test "a rule that holds a branch still is kept, if its parent moves" {
  moves = table_of([("a/keep", "a/keep"), ("a", "b")])
  expect moves.sorted_rules() == [rule("a", "b"), rule("a/keep", "a/keep")]
}

test "a rule that repeats its grandparent's is kept, if its parent goes elsewhere" {
  expect table_of([("a", "b"), ("a/x", "c"), ("a/x/y", "b/x/y")]).rules().size == 3
}

test "moving every child isn't the same as moving the parent" {
  whole = Renaming.of([Rule<Bool> { from: [], to: [true] }])
  children = Renaming.of([true, false].map(child => Rule { from: [child], to: [true, child] }))
  expect whole != children and whole.disagreement(children) == []
}

test "a disagreement is found in either table's rules" {
  fewer = table_of([("a", "b")])
  more = table_of([("a", "b"), ("a/x", "c")])
  expect fewer.disagreement(more) == path("a/x") and more.disagreement(fewer) == path("a/x")
}

test "the reduced rules act as the given ones, and each is needed" (draft: Draft) {
  given = rules_of(draft)
  reduced = Renaming.of(given).rules().into_list()
  expect paths_up_to(4).all(start => moved(reduced, start) == moved(given, start))
  for needed in reduced {
    expect moved(reduced.filter(other => other != needed), needed.from) != needed.to
  }
}

test "neither order nor padding changes the rules" (draft: Draft, extra: List<Short>) {
  given = rules_of(draft)
  padded = extra.map(from => Rule { from, to: moved(given, from) }) + given.reversed()
  expect Renaming.of(padded) == Renaming.of(given)
  expect Renaming.of(padded).rules() == Renaming.of(given).rules()
}

test "tables are equal, or else there's a path that they disagree on" (left: Draft, right: Draft) {
  (first, second) = (rules_of(left), rules_of(right))
  act_alike = paths_up_to(4).all(start => moved(first, start) == moved(second, start))
  expect (Renaming.of(first) == Renaming.of(second)) == act_alike
  match Renaming.of(first).disagreement(Renaming.of(second)) {
    some(start) => expect moved(first, start) != moved(second, start)
    none => expect act_alike
  }
}

test "all the small tables that act alike reduce to the same rules" {
  paths = paths_up_to(3, [:a, :b])
  var by_effect = Map<List<List<Letter>>, Set<Rule<Letter>>>()
  for given in model.small_rule_lists() {
    reduced = Renaming.of(given).rules()
    expect by_effect.get_or_insert(paths.map(start => moved(given, start)), reduced) == reduced
    expect reduced.size <= given.size
  }
}
