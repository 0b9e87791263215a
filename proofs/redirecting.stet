// Why the forwarding table sends each name to where its latest holder is now.

part of renaming

// This is the number of layers if none has the path.
spec fn first_with<S: Key + Copy + Owned>(layers: [Layer<S>], path: [S]) -> Int {
  opaque

  claim 0 <= result <= layers.size and every i in 0..result { not layers[i].paths.contains(path) }
  claim result == layers.size or layers[result].paths.contains(path)

  layers.find_where(layer => layer.paths.contains(path)) else layers.size
}

// Where the first layer that has the path sends it.
spec fn overlaid<S: Key + Copy + Owned>(layers: [Layer<S>], path: [S]) -> [S]? {
  at = first_with(layers, path)
  if at < layers.size { moved(layers[at].targets.entries, path) } else { none }
}

spec fn Renaming.overlays(self, layers: [Layer<S>]) -> Bool {
  (every from, _ in @targets.entries { first_with(layers, from) < layers.size })
    and every path: AnyPath<S> {
      if overlaid(layers, path.segments) is some(end) { @moved(path.segments) == end }
    }
}

spec fn is_outermost<S: Key>(marks: Map<List<S>, Bool>, root: [S]) -> Bool {
  marks.has(root) and (root.is_empty() or has_no_match(marks, parent(root)))
}

// The size of the shortest prefix of the path that's marked, or -1 if none is.
spec fn branch_depth<S: Key + Copy + Owned>(set: Branches<S>, path: [S]) -> Int {
  claim if result < 0 {
    has_no_match(set.marks.entries, path) and not set.contains(path)
  } else {
    result <= path.size and is_outermost(set.marks.entries, path[..result])
  }

  decreases path.size

  above = if path.is_empty() { -1 } else { branch_depth(set, parent(path)) }
  if above < 0 and set.marks.entries.has(path) { path.size } else { above }
}

// Each of the first `count` layers is listed under the roots of its outermost branches.
spec fn lists_layers<S: Key + Copy + Owned>(
  positions: Map<List<S>, List<Size>>,
  layers: [Layer<S>],
  count: Int,
) -> Bool {
  count <= layers.size and every at in 0..count {
    every root, _ in layers[at].paths.marks.entries {
      not is_outermost(layers[at].paths.marks.entries, root)
        or (positions.get(root) is some(listed) and listed.has(at))
    }
  }
}

spec fn Layer.is_cut_at(self, cuts: Set<[S]>) -> Bool {
  (every root, _ in @paths.marks.entries { cuts.has(root) })
    and every from, _ in @targets.entries { cuts.has(from) }
}

proof fn overlays_on_path<S: Key + Copy + Owned>(
  layers: [Layer<S>],
  cuts: Set<[S]>,
  targets: Map<List<S>, List<S>>,
  path: [S],
) {
  require every layer in layers { layer.is_cut_at(cuts) }
  require every from, _ in targets { cuts.has(from) }
  require every from in cuts { targets.get(from) == overlaid(layers, from) }
  claim if overlaid(layers, path) is some(end) { moved(targets, path) == end }

  if cuts.has(path) or path.is_empty() { return }
  overlays_on_path(layers, cuts, targets, parent(path))
}

// There's a layer for each version, from the present back, and the present's has all its paths.
spec fn History.has_layers(self, layers: [Layer<S>], names: Branches<S>) -> Bool {
  @are_layers(layers, names, 0, @steps.size + 1) and are_used(layers[0].paths, @steps, @steps.size)
}

// The last version up to `end` at which the name is in use, or -1 if there's none.
spec fn History.last_use(self, end: Int, name: [S]) -> Int {
  claim result == -1 or (0 <= result <= end and @uses(result, name))
  claim every later in result + 1..=end { not @uses(later, name) }
  decreases end + 1

  if end < 0 { return -1 }
  if @uses(end, name) { end } else { @last_use(end - 1, name) }
}

// The first layer that has a name is that of the last version to use it.
proof fn redirects_name<S: Key + Copy + Owned>(
  history: History<S>,
  layers: [Layer<S>],
  names: Branches<S>,
  last: Int,
  name: [S],
) {
  require history.has_layers(layers, names),
    history.has_version(last),
    history.last_uses(last, name)
  require last == history.steps.size or names.contains(name)
  claim first_with(layers, name) == history.steps.size - last
  claim overlaid(layers, name) == history.followed(last, history.steps.size, name)
  claim history.is_holder(history.followed(last, history.steps.size, name), name)

  staying_in_use(history.steps, last, history.steps.size, name)
}

spec fn History.are_former(self, names: Branches<S>) -> Bool {
  every name: AnyPath<S> {
    names.contains(name.segments) != @uses(@steps.size, name.segments)
  }
}

proof fn redirects_every_name<S: Key + Copy + Owned>(
  history: History<S>,
  former: Branches<S>,
  layers: [Layer<S>],
  redirects: Renaming<S>,
) {
  require history.are_former(former), history.has_layers(layers, former), redirects.overlays(layers)
  claim every version in 0..=history.steps.size {
    every name: AnyPath<S> {
      if history.uses(version, name.segments) {
        end = redirects.moved(name.segments)
        history.uses(history.steps.size, end)
          and (not history.last_uses(version, name.segments)
            or end == history.followed(version, history.steps.size, name.segments))
      }
    }
  } by {
    last = history.last_use(history.steps.size, name.segments)
    redirects_name(history, layers, former, last, name.segments)
  }

  claim every from, _ in redirects.targets.entries {
    any version in 0..=history.steps.size { history.uses(version, from) }
  } by {
    at = first_with(layers, from)
    prove history.is_layer(layers[at], former, history.steps.size - at)
  }
}
