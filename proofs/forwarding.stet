// For forwarding.stet: why a table sends each name to where its latest holder is now, and why a
// published version's layer decides for its former names, and for no others.

part of renaming

// This is the number of layers if none has the path.
spec fn first_with<S: Key + Copy + Owned>(layers: [Layer<S>], path: [S]) -> Int {
  opaque

  claim 0 <= result <= layers.size and every i in 0..result { not layers[i].paths.contains(path) }
  claim result == layers.size or layers[result].paths.contains(path)

  layers.find_where(layer => layer.paths.contains(path)) else layers.size
}

// Where the first layer that has the path sends it.
spec fn overlaid<S: Key + Copy + Owned>(layers: [Layer<S>], path: [S]) -> [S]? {
  at = first_with(layers, path)
  if at < layers.size { moved(layers[at].targets.entries, path) } else { none }
}

spec fn Renaming.overlays(self, layers: [Layer<S>]) -> Bool {
  (every from, _ in @targets.entries { first_with(layers, from) < layers.size })
    and every path: AnyPath<S> {
      if overlaid(layers, path.segments) is some(end) { @moved(path.segments) == end }
    }
}

spec fn is_outermost<S: Key>(marks: Map<List<S>, Bool>, root: [S]) -> Bool {
  marks.has(root) and (root.is_empty() or has_no_match(marks, parent(root)))
}

// The size of the shortest prefix of the path that's marked, or -1 if none is.
spec fn branch_depth<S: Key + Copy + Owned>(set: Branches<S>, path: [S]) -> Int {
  claim if result < 0 {
    has_no_match(set.marks.entries, path) and not set.contains(path)
  } else {
    result <= path.size and is_outermost(set.marks.entries, path[..result])
  }

  decreases path.size

  above = if path.is_empty() { -1 } else { branch_depth(set, parent(path)) }
  if above < 0 and set.marks.entries.has(path) { path.size } else { above }
}

// Each of the first `count` layers is listed under the roots of its outermost branches.
spec fn lists_layers<S: Key + Copy + Owned>(
  positions: Map<List<S>, List<Size>>,
  layers: [Layer<S>],
  count: Int,
) -> Bool {
  count <= layers.size and every at in 0..count {
    every root, _ in layers[at].paths.marks.entries {
      not is_outermost(layers[at].paths.marks.entries, root)
        or (positions.get(root) is some(listed) and listed.has(at))
    }
  }
}

spec fn Layer.is_cut_at(self, cuts: Set<[S]>) -> Bool {
  (every root, _ in @paths.marks.entries { cuts.has(root) })
    and every from, _ in @targets.entries { cuts.has(from) }
}

proof fn overlays_on_path<S: Key + Copy + Owned>(
  layers: [Layer<S>],
  cuts: Set<[S]>,
  targets: Map<List<S>, List<S>>,
  path: [S],
) {
  require every layer in layers { layer.is_cut_at(cuts) }
  require every from, _ in targets { cuts.has(from) }
  require every from in cuts { targets.get(from) == overlaid(layers, from) }
  claim if overlaid(layers, path) is some(end) { moved(targets, path) == end }

  if cuts.has(path) or path.is_empty() { return }
  overlays_on_path(layers, cuts, targets, parent(path))
}

// The last version up to `end` at which the name is in use, or -1 if there's none.
spec fn History.last_use(self, end: Int, name: [S]) -> Int {
  claim result == -1 or (0 <= result <= end and @uses(result, name))
  claim every later in result + 1..=end { not @uses(later, name) }
  decreases end + 1

  if end < 0 { return -1 }
  if @uses(end, name) { end } else { @last_use(end - 1, name) }
}

// The first layer that has a name is that of the last version to use it.
proof fn redirects_name<S: Key + Copy + Owned>(
  history: History<S>,
  layers: [Layer<S>],
  names: Branches<S>,
  last: Int,
  name: [S],
) {
  require history.has_layers(layers, names),
    history.has_version(last),
    history.last_uses(last, name)
  require last == history.steps.size or names.contains(name)
  claim first_with(layers, name) == history.steps.size - last
  claim overlaid(layers, name) == history.followed(last, history.steps.size, name)
  claim history.is_holder(history.followed(last, history.steps.size, name), name)

  staying_in_use(history.steps, last, history.steps.size, name)
}

spec fn History.are_former(self, names: Branches<S>) -> Bool {
  every name: AnyPath<S> {
    names.contains(name.segments) != @uses(@steps.size, name.segments)
  }
}

proof fn redirects_every_name<S: Key + Copy + Owned>(
  history: History<S>,
  former: Branches<S>,
  layers: [Layer<S>],
  redirects: Renaming<S>,
) {
  require history.are_former(former), history.has_layers(layers, former), redirects.overlays(layers)
  claim every version in 0..=history.steps.size {
    every name: AnyPath<S> {
      if history.uses(version, name.segments) {
        end = redirects.moved(name.segments)
        history.uses(history.steps.size, end)
          and (not history.last_uses(version, name.segments)
            or end == history.followed(version, history.steps.size, name.segments))
      }
    }
  } by {
    last = history.last_use(history.steps.size, name.segments)
    redirects_name(history, layers, former, last, name.segments)
  }

  claim every from, _ in redirects.targets.entries {
    any version in 0..=history.steps.size { history.uses(version, from) }
  } by {
    at = first_with(layers, from)
    prove history.is_layer(layers[at], former, history.steps.size - at)
  }
}

// `layers` is `plain` with one more, just behind the first.
spec fn has_extra_layer<S: Key + Copy + Owned>(layers: [Layer<S>], plain: [Layer<S>]) -> Bool {
  plain.size > 0
    and layers.size == plain.size + 1
    and identical(layers[0], plain[0])
    and every i in 1..plain.size { identical(layers[i + 1], plain[i]) }
}

// The layers are the history's own, with the published version's just behind the present's.
spec fn History.favors(
  self,
  published: Int,
  names: Branches<S>,
  plain: [Layer<S>],
  layers: [Layer<S>],
) -> Bool {
  @has_version(published)
    and @has_layers(plain, names)
    and has_extra_layer(layers, plain)
    and @is_right(layers[1], published)
    and every name: AnyPath<S> {
      @uses(@steps.size, name.segments)
        or if @uses(published, name.segments) {
          layers[1].paths.contains(name.segments)
        } else {
          names.contains(name.segments)
        }
    }
}

// The version whose holder a name goes to, given the last one at which the name is in use.
spec fn History.favored(self, published: Int, last: Int, name: [S]) -> Int {
  if last < @steps.size and @uses(published, name) { published } else { last }
}

proof fn favors_name<S: Key + Copy + Owned>(
  history: History<S>,
  published: Int,
  names: Branches<S>,
  plain: [Layer<S>],
  layers: [Layer<S>],
  last: Int,
  name: [S],
) {
  require history.favors(published, names, plain, layers)
  require history.has_version(last), history.last_uses(last, name)
  claim overlaid(layers, name) is some(end)
    and end == history.followed(history.favored(published, last, name), history.steps.size, name)
    and history.is_holder(end, name)

  if last == history.steps.size or not history.uses(published, name) {
    redirects_name(history, plain, names, last, name)
  }

  staying_in_use(history.steps, history.favored(published, last, name), history.steps.size, name)
}

proof fn favors_every_name<S: Key + Copy + Owned>(
  history: History<S>,
  published: Int,
  names: Branches<S>,
  plain: [Layer<S>],
  layers: [Layer<S>],
  redirects: Renaming<S>,
) {
  require history.favors(published, names, plain, layers), redirects.overlays(layers)
  claim every version in 0..=history.steps.size {
    every name: AnyPath<S> {
      if history.uses(version, name.segments) {
        end = redirects.moved(name.segments)
        last = history.last_use(history.steps.size, name.segments)
        chosen = history.favored(published, last, name.segments)
        history.is_holder(end, name.segments)
          and end == history.followed(chosen, history.steps.size, name.segments)
      }
    }
  } by {
    last = history.last_use(history.steps.size, name.segments)
    favors_name(history, published, names, plain, layers, last, name.segments)
  }

  claim every from, _ in redirects.targets.entries { history.ever_uses(from) } by {
    (at, latest) = (first_with(layers, from), history.steps.size)
    version = if at == 0 { latest } else if at == 1 { published } else { latest - at + 1 }
    if at > 1 { prove history.is_layer(plain[at - 1], names, version) }
  }
}

// The table sends each name to where its latest holder is now, and has no rule for any other path.
internal spec fn History.forwards_to_latest(self, redirects: Renaming<S>) -> Bool {
  (every from, _ in redirects.targets.entries { @ever_uses(from) })
    and every version in 0..=@steps.size {
      every name: AnyPath<S> {
        if @last_uses(version, name.segments) {
          redirects.moved(name.segments) == @followed(version, @steps.size, name.segments)
        }
      }
    }
}

proof fn forwarding_a_path_alike<S: Key + Copy + Owned>(
  history: History<S>,
  one: Renaming<S>,
  other: Renaming<S>,
  path: [S],
) {
  require history.forwards_to_latest(one), history.forwards_to_latest(other)
  claim one.moved(path) == other.moved(path)

  name = AnyPath { segments: path }
  if history.ever_uses(path) {
    prove history.last_uses(history.last_use(history.steps.size, path), name.segments)
  } else if not path.is_empty() {
    forwarding_a_path_alike(history, one, other, parent(path))
  }
}

internal proof fn latest_forwarding_is_unique<S: Key + Copy + Owned>(
  history: History<S>,
  one: Renaming<S>,
  other: Renaming<S>,
) {
  require history.forwards_to_latest(one), history.forwards_to_latest(other)
  claim every path: List<S> { one.moved(path) == other.moved(path) } by {
    forwarding_a_path_alike(history, one, other, path)
  }
}
