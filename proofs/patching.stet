// Why a part of a set can be replaced, and the set is still reduced.

part of branches

// The mark that one of the area's roots needs, if any.
spec fn root_mark<S: Key>(
  outside: Map<List<S>, Bool>,
  inside: Map<List<S>, Bool>,
  root: [S],
) -> Bool? {
  if marked(inside, root) == parent_marked(outside, root) { none } else { marked(inside, root) }
}

// The marks are the old ones outside the area, and the new ones below its roots.
spec fn is_patched<S: Key + Copy + Owned>(
  before: Map<List<S>, Bool>,
  area: Branches<S>,
  inside: Branches<S>,
  after: Map<List<S>, Bool>,
) -> Bool {
  is_reduced(before) and area.has_no_holes() and area.covers(inside) and every key: AnyPath<S> {
    after.get(key.segments)
      == if not area.contains(key.segments) {
        before.get(key.segments)
      } else if area.marks.entries.has(key.segments) {
        root_mark(before, inside.marks.entries, key.segments)
      } else {
        inside.marks.entries.get(key.segments)
      }
  }
}

proof fn patch_has_path<S: Key + Copy + Owned>(
  before: Map<List<S>, Bool>,
  area: Branches<S>,
  inside: Branches<S>,
  after: Map<List<S>, Bool>,
  path: [S],
) {
  require is_patched(before, area, inside, after)
  claim marked(after, path)
    == if area.contains(path) { inside.contains(path) } else { marked(before, path) }
  claim after.get(path) != parent_marked(after, path)

  if not path.is_empty() { patch_has_path(before, area, inside, after, parent(path)) }
}

proof fn patch_is_exact<S: Key + Copy + Owned>(
  before: Map<List<S>, Bool>,
  area: Branches<S>,
  inside: Branches<S>,
  after: Map<List<S>, Bool>,
) {
  require is_patched(before, area, inside, after)
  claim every path: AnyPath<S> {
    marked(after, path.segments)
      == if area.contains(path.segments) {
        inside.contains(path.segments)
      } else {
        marked(before, path.segments)
      }
  } by {
    patch_has_path(before, area, inside, after, path.segments)
  }

  claim is_reduced(after)
}
