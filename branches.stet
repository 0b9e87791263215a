// Sets of paths that are made of whole branches.
//
// A branch can have holes in it, and a hole can have branches in it. Without those, a translation
// couldn't be exact, since a table can move part of a branch and leave the rest.

import ./prefix_map { PrefixMap }

// Each mark says whether a branch is in the set. The longest one that matches a path decides, and
// a path that none matches is out. A mark that agrees with its parent is never kept, so sets that
// have the same paths have the same marks.
pub type Branches<S: Key + Copy + Owned> { internal readonly marks: PrefixMap<S, Bool> }

// Two sets are equal exactly when they have the same paths.
Branches<S> is Equal {
  fn equals(self, other: Self) -> Bool { @marks.entries == other.marks.entries }
}

// Makes the set of the `included` branches, with holes at the `excluded` ones. The longest prefix
// that matches a path decides, and one that's in both lists is excluded.
pub fn Branches.of(included: [List<S>], excluded: [List<S>] = []) -> Branches<S> {
  var marks = Map<List<S>, Bool>()
  for root in included { marks[root] = true }
  for root in excluded { marks[root] = false }
  from_marks(marks)
}

pub fn Branches.nothing() -> Branches<S> { from_marks(Map<List<S>, Bool>()) }

pub fn Branches.everything() -> Branches<S> { Branches.of([List<S>()]) }

pub fn Branches.has(self, path: [S]) -> Bool { is_marked_in(@marks, path) }

internal fn Branches.has_parent_of(self, path: [S]) -> Bool { is_parent_marked_in(@marks, path) }

pub fn Branches.is_empty(self) -> Bool { @marks.entries.is_empty() }

// Returns the roots of the set's branches. With `excluded`, it's the shortest description of the
// set that `Branches.of` takes.
pub fn Branches.included(self) -> Set<List<S>> { @roots_marked(true) }

// Returns the roots of the holes in the set's branches.
pub fn Branches.excluded(self) -> Set<List<S>> { @roots_marked(false) }

fn Branches.roots_marked(self, wanted: Bool) -> Set<List<S>> {
  Set.of(@marks.entries.filter((_, is_in) => is_in == wanted).keys())
}

pub fn Branches.union(self, other: Branches<S>) -> Branches<S> {
  @combine(other, (in_this, in_other) => in_this or in_other)
}

pub fn Branches.intersection(self, other: Branches<S>) -> Branches<S> {
  @combine(other, (in_this, in_other) => in_this and in_other)
}

pub fn Branches.difference(self, other: Branches<S>) -> Branches<S> {
  @combine(other, (in_this, in_other) => in_this and not in_other)
}

pub fn Branches.complement(self) -> Branches<S> { Branches<S>.everything().difference(self) }

// `keeps` has to refuse a path that's in neither set.
fn Branches.combine(self, other: Branches<S>, keeps: pure fn(Bool, Bool) -> Bool) -> Branches<S> {
  var marks = Map<List<S>, Bool>()
  for root, is_in in @marks.entries { marks[root] = keeps(is_in, other.has(root)) }
  for root, is_in in other.marks.entries { marks[root] = keeps(@has(root), is_in) }
  from_marks(marks)
}

// Makes a set, without the marks that agree with their parents.
internal fn from_marks<S: Key + Copy + Owned>(take marks: Map<List<S>, Bool>) -> Branches<S> {
  given = PrefixMap.new(marks)
  needed = given.entries.filter((root, is_in) => is_in != is_parent_marked_in(given, root))
  Branches { marks: PrefixMap.new(needed) }
}

fn is_marked_in<S: Key + Copy + Owned>(marks: PrefixMap<S, Bool>, path: [S]) -> Bool {
  (_, is_in) = marks.longest_match(path) else return false
  is_in
}

fn is_parent_marked_in<S: Key + Copy + Owned>(marks: PrefixMap<S, Bool>, path: [S]) -> Bool {
  not path.is_empty() and is_marked_in(marks, path[..path.size - 1])
}
