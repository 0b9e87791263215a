import renaming { Branches }
import ./model { Letter, Selection, branches_of, path, paths, paths_up_to }

test "the longest prefix decides whether a path is in a set" {
  set = branches_of(["src", "src/gen/keep"], excluded: ["src/gen"])
  expect set.has(path(each("src", "src/io", "src/gen/keep/x")))
  expect not set.has(path(each("", "docs", "src/gen", "src/gen/x")))
}

test "a root that's in both lists is excluded, even inside a branch" {
  set = branches_of(["a", "a/x", "a/x/y"], excluded: ["a/x"])
  expect set.has(path("a")) and not set.has(path("a/x")) and set.has(path("a/x/y"))
}

test "every small set has the model's paths" {
  probes = paths_up_to(4, [:a, :b])
  for chosen in model.small_selections() {
    set = chosen.branches()
    expect probes.all(probe => set.has(probe) == chosen.has(probe))
  }
}

test "a set is described in the fewest prefixes" {
  set = branches_of(["a", "a/x", "b"], excluded: ["a/y", "a/y/z", "b", "c"])
  expect set.included() == paths(["a"]) and set.excluded() == paths(["a/y"])
}

test "a hole with no branch around it leaves a set empty" {
  set = branches_of(each([], ["a"], ["a/x"]), excluded: ["a", "a/x"])
  expect set.is_empty() and set == Branches.nothing()
  expect set.included().is_empty() and set.excluded().is_empty()
}

test "nothing and everything are each other's complements" {
  expect Branches<Text>.nothing().complement() == Branches.everything()
  expect Branches<Text>.everything().complement().is_empty()
  expect Branches<Text>.everything().has([])
}

test "a set has the model's paths, and can be rebuilt from its description" (chosen: Selection) {
  set = chosen.branches()
  for probe in paths_up_to(4) { expect set.has(probe) == chosen.has(probe) }
  expect set.is_empty() == not paths_up_to(4).any(probe => chosen.has(probe))
  expect Branches.of(set.included().into_list(), set.excluded().into_list()) == set
}

test "all the small sets with the same paths have one description, and none is shorter" {
  probes = paths_up_to(4, [:a, :b])
  var by_paths = Map<List<Bool>, (Set<List<Letter>>, Set<List<Letter>>)>()
  for chosen in model.small_selections() {
    set = chosen.branches()
    (included, excluded) = (set.included(), set.excluded())
    members = probes.map(probe => chosen.has(probe))
    expect by_paths.get_or_insert(members, (included, excluded)) == (included, excluded)
    expect included.size <= chosen.included.size and excluded.size <= chosen.excluded.size
    expect set.is_empty() == not members.has(true)
    expect Branches.of(included.into_list(), excluded.into_list()) == set
  }
}

test "sets combine and compare path by path" (left: Selection, right: Selection) {
  (first, second) = (left.branches(), right.branches())
  expect_paths(first.union(second), probe => left.has(probe) or right.has(probe))
  expect_paths(first.intersection(second), probe => left.has(probe) and right.has(probe))
  expect_paths(first.difference(second), probe => left.has(probe) and not right.has(probe))
  expect_paths(first.complement(), probe => not left.has(probe))
  expect (first == second) == paths_up_to(4).all(probe => left.has(probe) == right.has(probe))
  expect first.difference(second).union(first.intersection(second)) == first
}

fn expect_paths(set: Branches<Letter>, should_have: fn([Letter]) -> Bool) {
  for probe in paths_up_to(4) { expect set.has(probe) == should_have(probe) }
}
