// Why the forwarding table sends each name to where its latest holder is now.

part of renaming

// This is the number of layers if none has the path.
spec fn first_with<S: Key + Copy + Owned>(layers: [Layer<S>], path: [S]) -> Int {
  opaque

  claim 0 <= result <= layers.size and every i in 0..result { not layers[i].paths.contains(path) }
  claim result == layers.size or layers[result].paths.contains(path)

  layers.find_where(layer => layer.paths.contains(path)) else layers.size
}

// Where the first layer that has the path sends it.
spec fn overlaid<S: Key + Copy + Owned>(layers: [Layer<S>], path: [S]) -> [S]? {
  at = first_with(layers, path)
  if at < layers.size { moved(layers[at].targets.entries, path) } else { none }
}

spec fn Renaming.overlays(self, layers: [Layer<S>]) -> Bool {
  (every from, _ in @targets.entries { first_with(layers, from) < layers.size })
    and every path: AnyPath<S> {
      if overlaid(layers, path.segments) is some(end) { @moved(path.segments) == end }
    }
}

// The size of a prefix of the path that's marked as one of the set's branches.
spec fn branch_depth<S: Key + Copy + Owned>(set: Branches<S>, path: [S]) -> Int {
  require set.contains(path)
  claim 0 <= result <= path.size and set.marks.entries.get(path[..result]) == true
  decreases path.size

  if set.marks.entries.has(path) { path.size } else { branch_depth(set, parent(path)) }
}

// Each of the first `count` layers is listed under the roots of its branches.
spec fn lists_layers<S: Key + Copy + Owned>(
  positions: Map<List<S>, List<Size>>,
  layers: [Layer<S>],
  count: Int,
) -> Bool {
  count <= layers.size and every at in 0..count {
    every root, is_in in layers[at].paths.marks.entries {
      not is_in or (positions.get(root) is some(listed) and listed.has(at))
    }
  }
}

spec fn Layer.is_cut_at(self, cuts: Set<[S]>) -> Bool {
  (every root, _ in @paths.marks.entries { cuts.has(root) })
    and every from, _ in @targets.entries { cuts.has(from) }
}

proof fn overlays_on_path<S: Key + Copy + Owned>(
  layers: [Layer<S>],
  cuts: Set<[S]>,
  targets: Map<List<S>, List<S>>,
  path: [S],
) {
  require every layer in layers { layer.is_cut_at(cuts) }
  require every from, _ in targets { cuts.has(from) }
  require every from in cuts { targets.get(from) == overlaid(layers, from) }
  claim if overlaid(layers, path) is some(end) { moved(targets, path) == end }

  if cuts.has(path) or path.is_empty() { return }
  overlays_on_path(layers, cuts, targets, parent(path))
}

// The layer takes some of the version's names to the present. Any others are still in use at the
// next version.
spec fn Layer.is_from(self, steps: [Step<S>], version: Int) -> Bool {
  every name: AnyPath<S> {
    if @paths.contains(name.segments) {
      is_used(steps, version, name.segments)
        and moved(@targets.entries, name.segments)
          == followed(steps, version, steps.size, name.segments)
    } else {
      not is_used(steps, version, name.segments)
        or (version < steps.size and is_used(steps, version + 1, name.segments))
    }
  }
}

spec fn History.has_layers(self, layers: [Layer<S>]) -> Bool {
  layers.size == @steps.size + 1
    and every i, layer in layers { layer.is_from(@steps, @steps.size - i) }
}

proof fn redirects_name<S: Key + Copy + Owned>(
  history: History<S>,
  layers: [Layer<S>],
  version: Int,
  name: [S],
) {
  require history.has_layers(layers),
    0 <= version <= history.steps.size,
    history.uses(version, name)
  claim overlaid(layers, name) is some(end) and history.uses(history.steps.size, end)
  claim if history.last_uses(version, name) {
    overlaid(layers, name) == history.followed(version, history.steps.size, name)
  }

  decreases history.steps.size - version

  (steps, path) = (history.steps, AnyPath { segments: name })
  if history.last_uses(version, name) {
    prove every i in 0..steps.size - version { not layers[i].paths.contains(path.segments) }

    staying_in_use(steps, version, steps.size, name)
  } else {
    prove every later in version + 1..=steps.size {
      if history.uses(later, name) {
        overlaid(layers, name) is some(end) and history.uses(steps.size, end)
      }
    } by {
      redirects_name(history, layers, later, name)
    }
  }
}

proof fn redirects_every_name<S: Key + Copy + Owned>(
  history: History<S>,
  layers: [Layer<S>],
  redirects: Renaming<S>,
) {
  require history.has_layers(layers), redirects.overlays(layers)
  claim every version in 0..=history.steps.size {
    every name: AnyPath<S> {
      if history.uses(version, name.segments) {
        end = redirects.moved(name.segments)
        history.uses(history.steps.size, end)
          and (not history.last_uses(version, name.segments)
            or end == history.followed(version, history.steps.size, name.segments))
      }
    }
  } by {
    redirects_name(history, layers, version, name.segments)
  }

  claim every from, _ in redirects.targets.entries {
    any version in 0..=history.steps.size { history.uses(version, from) }
  }
}
