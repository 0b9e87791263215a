// Sets of paths that are made of whole branches.
//
// A branch can have holes in it, and a hole can have branches in it. Without those, a translation
// couldn't be exact, since a table can move part of a branch and leave the rest.

part proofs/branches

import ./prefix_map { AnyPath, PrefixMap, has_no_match, is_longest_match, parent }

// Each mark says whether a branch is in the set. The longest one that matches a path decides, and
// a path that none matches is out. A mark that agrees with its parent is never kept, so sets that
// have the same paths have the same marks.
pub type Branches<S: Key + Copy + Owned> { internal readonly marks: PrefixMap<S, Bool> }
  claim is_reduced(@marks.entries)

// Two sets are equal exactly when they have the same paths.
Branches<S> is Equal {
  fn equals(self, other: Self) -> Bool {
    claim result == every path: List<S> { @contains(path) == other.contains(path) }

    proof reduced_form_is_unique(@marks.entries, other.marks.entries)
    @marks.entries == other.marks.entries
  }
}

// Makes the set of the `included` branches, with holes at the `excluded` ones. The longest prefix
// that matches a path decides, and one that's in both lists is excluded.
pub fn Branches.of(included: [List<S>], excluded: [List<S>] = []) -> Branches<S> {
  claim every path: AnyPath<S> {
    result.contains(path.segments) == selects(included, excluded, path.segments)
  }

  // However a set is described, the lists have all the roots that its own description has.
  claim every root: AnyPath<S> {
    if result.has_branch_at(root.segments) { included.has(root.segments) }
  }

  claim every root: AnyPath<S> {
    if result.has_hole_at(root.segments) { excluded.has(root.segments) }
  }

  var marks = Map<List<S>, Bool>()
  for root in included { marks[root] = true }
  for root in excluded { marks[root] = false }
  prove every path: AnyPath<S> {
    marked(marks, path.segments) == selects(included, excluded, path.segments)
  } by {
    marks_select(marks, included, excluded, path.segments)
  }

  from_marks(marks)
}

pub fn Branches.nothing() -> Branches<S> {
  claim every path: AnyPath<S> { not result.contains(path.segments) }

  from_marks(Map<List<S>, Bool>())
}

pub fn Branches.everything() -> Branches<S> {
  claim every path: AnyPath<S> { result.contains(path.segments) }

  var marks = Map<List<S>, Bool>()
  marks[[]] = true
  from_marks(marks)
}

pub fn Branches.has(self, path: [S]) -> Bool {
  claim result == @contains(path)

  is_marked_in(@marks, path)
}

pub fn Branches.is_empty(self) -> Bool {
  claim result == every path: AnyPath<S> { not @contains(path.segments) }

  proof only_empty_set_has_no_marks(@marks.entries)
  @marks.entries.is_empty()
}

// Returns the roots of the set's branches. With `excluded`, it's the shortest description of the
// set that `Branches.of` takes.
pub fn Branches.included(self) -> Set<List<S>> {
  claim every root: AnyPath<S> { result.has(root.segments) == @has_branch_at(root.segments) }

  @roots_marked(true)
}

// Returns the roots of the holes in the set's branches.
pub fn Branches.excluded(self) -> Set<List<S>> {
  claim every root: AnyPath<S> { result.has(root.segments) == @has_hole_at(root.segments) }

  @roots_marked(false)
}

fn Branches.roots_marked(self, wanted: Bool) -> Set<List<S>> {
  claim every root: AnyPath<S> {
    result.has(root.segments) == (@marks.entries.get(root.segments) == wanted)
  }

  Set.of(@marks.entries.filter((_, is_in) => is_in == wanted).keys())
}

pub fn Branches.union(self, other: Branches<S>) -> Branches<S> {
  claim every path: AnyPath<S> {
    result.contains(path.segments) == (@contains(path.segments) or other.contains(path.segments))
  }

  @combine(other, (in_this, in_other) => in_this or in_other)
}

pub fn Branches.intersection(self, other: Branches<S>) -> Branches<S> {
  claim every path: AnyPath<S> {
    result.contains(path.segments) == (@contains(path.segments) and other.contains(path.segments))
  }

  @combine(other, (in_this, in_other) => in_this and in_other)
}

pub fn Branches.difference(self, other: Branches<S>) -> Branches<S> {
  claim every path: AnyPath<S> {
    result.contains(path.segments)
      == (@contains(path.segments) and not other.contains(path.segments))
  }

  @combine(other, (in_this, in_other) => in_this and not in_other)
}

pub fn Branches.complement(self) -> Branches<S> {
  claim every path: AnyPath<S> { result.contains(path.segments) != @contains(path.segments) }

  Branches<S>.everything().difference(self)
}

fn Branches.combine(self, other: Branches<S>, keeps: pure fn(Bool, Bool) -> Bool) -> Branches<S> {
  proved require not keeps(false, false)
  claim every path: AnyPath<S> {
    result.contains(path.segments) == keeps(@contains(path.segments), other.contains(path.segments))
  }

  // Only the marks that the result needs are copied, so a small part of a large set is cheap.
  var marks = Map<List<S>, Bool>()
  for root, is_in in @marks.entries {
    invariant every key, mark in marks {
      is_change(@marks.entries, other.marks.entries, keeps, key, mark)
    }

    invariant every key, _ in @marks.entries {
      _rest.has(key)
        or marks.has(key)
        or not changes_at(@marks.entries, other.marks.entries, keeps, key)
    }

    (here, above) = other.has_with_parent(root)
    if keeps(is_in, here) != keeps(not is_in, above) { marks[root] = keeps(is_in, here) }
  }

  for root, is_in in other.marks.entries {
    invariant every key, mark in marks {
      is_change(@marks.entries, other.marks.entries, keeps, key, mark)
    }

    invariant every key, _ in @marks.entries {
      marks.has(key) or not changes_at(@marks.entries, other.marks.entries, keeps, key)
    }

    invariant every key, _ in other.marks.entries {
      _rest.has(key)
        or marks.has(key)
        or not changes_at(@marks.entries, other.marks.entries, keeps, key)
    }

    (here, above) = @has_with_parent(root)
    if keeps(here, is_in) != keeps(above, not is_in) { marks[root] = keeps(here, is_in) }
  }

  prove every path: AnyPath<S> {
    marked(marks, path.segments) == keeps(@contains(path.segments), other.contains(path.segments))
  } by {
    combines_on_path(@marks.entries, other.marks.entries, keeps, marks, path.segments)
  }

  prove every root, is_in in marks { is_in != parent_marked(marks, root) } by {
    combines_on_path(@marks.entries, other.marks.entries, keeps, marks, root)
  }

  Branches { marks: PrefixMap.new(marks) }
}

// Returns whether the set has the path, and whether it has its parent, with one lookup.
internal fn Branches.has_with_parent(self, path: [S]) -> (Bool, Bool) {
  claim result == (@contains(path), parent_marked(@marks.entries, path))

  (size, is_in) = @marks.longest_match(path) else return (false, false)
  proof longest_mark_decides(@marks.entries, path, size)
  (is_in, if size == path.size { not is_in } else { is_in })
}

// Replaces the paths in `area`, which has no holes, by `inside`, which has no others.
internal fn Branches.replace_in(edit self, area: Branches<S>, take inside: Branches<S>) {
  proved require area.has_no_holes() and area.covers(inside)
  claim every path: AnyPath<S> {
    @contains(path.segments)
      == if area.contains(path.segments) {
        (old inside).contains(path.segments)
      } else {
        (old self).contains(path.segments)
      }
  }

  // Only the area's roots have a parent outside it, so only their marks need another look.
  var fresh = inside.marks.into_entries()
  for root, _ in area.marks.entries {
    invariant every key: List<S> {
      fresh.get(key)
        == if area.marks.entries.has(key) and not _rest.has(key) {
          root_mark(@marks.entries, (old inside).marks.entries, key)
        } else {
          (old inside).marks.entries.get(key)
        }
    }

    is_in = fresh.get(root) == true
    if is_in == is_parent_marked_in(@marks, root) {
      fresh.swap_remove(root)
    } else {
      fresh[root] = is_in
    }
  }

  spec before = @marks.entries
  @marks.replace_where(root => area.has(root), fresh)
  proof patch_is_exact(before, area, old inside, @marks.entries)
}

// Makes a set, without the marks that agree with their parents.
internal fn from_marks<S: Key + Copy + Owned>(take marks: Map<List<S>, Bool>) -> Branches<S> {
  claim every path: AnyPath<S> {
    result.contains(path.segments) == marked(old marks, path.segments)
  }

  var needed = PrefixMap.new(marks), implied = Set<List<S>>()
  for root, is_in in needed.entries {
    invariant every key in implied {
      needed.entries.get(key) == parent_marked(needed.entries, key)
    }

    invariant every key, mark in needed.entries {
      _rest.has(key) or implied.has(key) or mark != parent_marked(needed.entries, key)
    }

    if is_in == is_parent_marked_in(needed, root) { implied.add(root) }
  }

  spec given = needed.entries
  needed.remove_all(implied)
  proof dropping_implied_marks(given, needed.entries)
  Branches { marks: needed }
}

fn is_marked_in<S: Key + Copy + Owned>(marks: PrefixMap<S, Bool>, path: [S]) -> Bool {
  claim result == marked(marks.entries, path)

  (size, is_in) = marks.longest_match(path) else return false
  proof longest_mark_decides(marks.entries, path, size)
  is_in
}

// `has_with_parent` saves a lookup where both answers are needed, but relies on each mark differing
// from its parent. This works on any marks.
fn is_parent_marked_in<S: Key + Copy + Owned>(marks: PrefixMap<S, Bool>, path: [S]) -> Bool {
  claim result == parent_marked(marks.entries, path)

  not path.is_empty() and is_marked_in(marks, path[..path.size - 1])
}

// The claims are written in terms of these definitions, which are never compiled.

pub spec fn Branches.contains(self, path: [S]) -> Bool { marked(@marks.entries, path) }

// The path is in the set, and has no parent that is.
pub spec fn Branches.has_branch_at(self, path: [S]) -> Bool {
  @contains(path) and (path.is_empty() or not @contains(parent(path)))
}

// The path isn't in the set, but its parent is.
pub spec fn Branches.has_hole_at(self, path: [S]) -> Bool {
  not @contains(path) and not path.is_empty() and @contains(parent(path))
}

internal spec fn Branches.has_no_holes(self) -> Bool {
  every path: AnyPath<S> { not @has_hole_at(path.segments) }
}

internal spec fn Branches.covers(self, other: Branches<S>) -> Bool {
  every path: AnyPath<S> {
    @contains(path.segments) or not other.contains(path.segments)
  }
}

// The path is in some included branch, and in no hole that's as deep or deeper.
pub spec fn selects<S: Key>(included: [List<S>], excluded: [List<S>], path: [S]) -> Bool {
  any root in included {
    root.is_prefix_of(path) and every hole in excluded {
      if hole.is_prefix_of(path) { hole.size < root.size }
    }
  }
}

// A path is in the set if its own mark says so, or it has none and its parent is in.
internal spec fn marked<S: Key>(marks: Map<List<S>, Bool>, path: [S]) -> Bool {
  if marks.get(path) is some(is_in) { return is_in }
  not path.is_empty() and marked(marks, parent(path))
}

internal spec fn parent_marked<S: Key>(marks: Map<List<S>, Bool>, path: [S]) -> Bool {
  not path.is_empty() and marked(marks, parent(path))
}

spec fn is_reduced<S: Key>(marks: Map<List<S>, Bool>) -> Bool {
  every root, is_in in marks { is_in != parent_marked(marks, root) }
}
