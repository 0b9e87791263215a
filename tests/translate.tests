import renaming { Branches, Renaming }
import ./model { Draft, Selection, branches_of, moved, paths_up_to, rules_of, table_of }

test "a branch that's split leaves a hole" {
  moves = table_of([("src", "lib"), ("src/tests", "tests")])
  expect moves.image(branches_of(["src"])) == branches_of(["lib", "tests"], excluded: ["lib/tests"])
}

test "one branch's hole is filled by another that's merged with it" {
  moves = table_of([("a", "all"), ("b", "all")])
  set = branches_of(["a", "b"], excluded: ["a/x", "a/y", "b/y", "b/x/deep"])
  expect moves.image(set) == branches_of(["all"], excluded: ["all/y", "all/x/deep"])
}

test "the image of everything shows what's been emptied" {
  expect table_of([("a", "b")]).image(Branches.everything()).complement() == branches_of(["a"])
}

test "a preimage has every old name, less what went elsewhere" {
  moves = table_of([("src", "lib"), ("src/tests", "tests")])
  expect moves.preimage(branches_of(["lib"]))
    == branches_of(["lib", "src"], excluded: ["src/tests"])
  expect moves.preimage(branches_of(["src"])).is_empty()
}

test "a preimage has the paths that the model sends into the set" (draft: Draft, set: Selection) {
  rules = rules_of(draft)
  before = Renaming.of(rules).preimage(set.branches())
  for start in paths_up_to(6) { expect before.has(start) == set.has(moved(rules, start)) }
}

test "an image has the places where the model sends the set" (draft: Draft, set: Selection) {
  rules = rules_of(draft)
  after = Renaming.of(rules).image(set.branches())
  reached = Set.of(paths_up_to(6).filter(start => set.has(start)).map(start => moved(rules, start)))
  for end in reached { expect after.has(end) }

  // A rule takes off at most three segments, so all the origins of these have been tried.
  for end in paths_up_to(3) { expect after.has(end) == reached.has(end) }
}

test "an image has a place when the set has one of its origins" (draft: Draft, set: Selection) {
  moves = Renaming.of(rules_of(draft))
  after = moves.image(set.branches())
  for end in paths_up_to(6) {
    expect after.has(end) == moves.origins(end).any(start => set.has(start))
  }
}

test "a set translates through a series as through each table" (
  one: Draft,
  two: Draft,
  chosen: Selection,
) {
  (first, second) = (Renaming.of(rules_of(one)), Renaming.of(rules_of(two)))
  set = chosen.branches()
  expect first.then(second).image(set) == second.image(first.image(set))
  expect first.then(second).preimage(set) == first.preimage(second.preimage(set))
}
