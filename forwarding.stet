// Builds the table that redirects every name that a history has ever used.

part of renaming

// Returns the table that sends each name that's in use at any version to where its latest holder is
// now. Names that were never in use get no rule, and just follow their parents.
pub fn History.forwarding(self) -> Renaming<S> {
  claim every version in 0..=@version() {
    every name: AnyPath<S> {
      if @last_uses(version, name.segments) {
        result.moved(name.segments) == @followed(version, @version(), name.segments)
      }
    }
  }

  claim every rule: Rule<S> {
    if result.needs(rule) {
      any version in 0..=@version() { @uses(version, rule.from) }
    }
  }

  // A link to a path that's in use is never redirected, and an old link never needs a second hop.
  claim every path: AnyPath<S> {
    if @uses(@version(), path.segments) { result.moved(path.segments) == path.segments }
  }

  claim every version in 0..=@version() {
    every name: AnyPath<S> {
      if @uses(version, name.segments) { @uses(@version(), result.moved(name.segments)) }
    }
  }

  former = @present.complement()
  layers = @all_layers(former)
  redirects = overlay(layers)
  proof redirects_every_name(self, former, layers, redirects)
  redirects
}

// Does what `forwarding` does, but sends a name that's in use at the published version to where its
// holder at that version is now. A path that's in use now still stays where it is.
pub fn History.forwarding_favoring(self, published: Int) -> Renaming<S> fails NoSuchVersion {
  claim fails == not @has_version(published)
  claim if succeeds {
    every name: AnyPath<S> {
      if @uses(published, name.segments) and not @uses(@version(), name.segments) {
        result.moved(name.segments) == @followed(published, @version(), name.segments)
      }
    }
  }

  claim if succeeds {
    every version in 0..=@version() {
      every name: AnyPath<S> {
        if @last_uses(version, name.segments) and not @uses(published, name.segments) {
          result.moved(name.segments) == @followed(version, @version(), name.segments)
        }
      }
    }
  }

  claim if succeeds {
    every rule: Rule<S> {
      if result.needs(rule) { @ever_uses(rule.from) }
    }
  }

  // A link to a path that's in use is never redirected.
  claim if succeeds {
    every path: AnyPath<S> {
      if @uses(@version(), path.segments) { result.moved(path.segments) == path.segments }
    }
  }

  // An old link never needs a second hop, and never leads to something that didn't have its name.
  claim if succeeds {
    every name: AnyPath<S> {
      if @ever_uses(name.segments) { @is_holder(result.moved(name.segments), name.segments) }
    }
  }

  @check_version(published)

  former = @present.complement()
  favored = @whole_layer(published, former)
  others = former.difference(favored.paths)

  // The present stays in front, or a redirect could hide a path that's in use, or lead in a circle.
  var layers = @all_layers(others)
  spec plain = layers
  layers.insert(1, favored)
  redirects = overlay(layers)
  proof favors_every_name(self, published, others, plain, layers, redirects)
  redirects
}

// Returns the table that sends each path where the first layer that has it does.
fn overlay<S: Key + Copy + Owned>(layers: [Layer<S>]) -> Renaming<S> {
  claim result.overlays(layers)

  // A path that has no mark or rule in any layer follows its parent, in the same layer.
  var cuts = Set<[S]>()
  for at, layer in layers {
    invariant every i in 0..at { layers[i].is_cut_at(cuts) }

    spec earlier = cuts
    for root, _ in layer.paths.marks.entries {
      invariant every cut in earlier { cuts.has(cut) }
      invariant every key, _ in layer.paths.marks.entries { _rest.has(key) or cuts.has(key) }

      cuts.add(root)
    }

    spec marked = cuts
    for from, _ in layer.targets.entries {
      invariant every cut in marked { cuts.has(cut) }
      invariant every key, _ in layer.targets.entries { _rest.has(key) or cuts.has(key) }

      cuts.add(from)
    }
  }

  index = index_by_root(layers)
  var targets = Map<List<S>, List<S>>()
  for cut in cuts {
    invariant every from, _ in targets { cuts.has(from) and not _rest.has(from) }
    invariant every from in cuts {
      _rest.has(from) or targets.get(from) == overlaid(layers, from)
    }

    at = first_layer_with(layers, index, cut)
    if at < layers.size { targets[copy cut] = destination(layers[at].targets, cut) }
  }

  prove every path: AnyPath<S> {
    if overlaid(layers, path.segments) is some(end) { moved(targets, path.segments) == end }
  } by {
    overlays_on_path(layers, cuts, targets, path.segments)
  }

  reduce(targets)
}

// Has each layer's position, under the root of each of its outermost branches. With the nested ones
// too, a deep path would try the same layer at every level.
type LayerIndex<S: Key + Copy + Owned> = PrefixMap<S, List<Size>>

fn index_by_root<S: Key + Copy + Owned>(layers: [Layer<S>]) -> LayerIndex<S> {
  claim lists_layers(result.entries, layers, layers.size)

  var positions = Map<List<S>, List<Size>>()
  for at, layer in layers {
    invariant lists_layers(positions, layers, at)

    marks = layer.paths.marks
    for root, _ in marks.entries {
      invariant lists_layers(positions, layers, at)
      invariant every key, _ in marks.entries {
        _rest.has(key)
          or not is_outermost(marks.entries, key)
          or (positions.get(key) is some(listed) and listed.has(at))
      }

      if root.is_empty() or marks.longest_match(root[..root.size - 1]) is none {
        positions.get_or_insert(root, []).push(at)
      }
    }
  }

  PrefixMap.new(positions)
}

// Returns the position of the first layer that has the path, or the number of layers if none does.
fn first_layer_with<S: Key + Copy + Owned>(
  layers: [Layer<S>],
  index: LayerIndex<S>,
  path: [S],
) -> Int {
  proved require lists_layers(index.entries, layers, layers.size)
  claim result == first_with(layers, path)

  spec wanted = first_with(layers, path)
  spec depth = if wanted < layers.size { branch_depth(layers[wanted].paths, path) } else { 0 }
  var first = layers.size
  for size in 0..path.size + 1 {
    positions = index.get(path[..size]) else continue
    for i, at in positions {
      invariant wanted <= first <= layers.size and (size <= depth or first == wanted)
      invariant every j in 0..i { positions[j] != wanted or first == wanted }

      if at < first and layers[at].paths.has(path) { first = at }
    }
  }

  first
}

// The name is in use at this version, and at no later one.
pub spec fn History.last_uses(self, version: Int, name: [S]) -> Bool {
  @uses(version, name) and every later in version + 1..=@steps.size { not @uses(later, name) }
}

pub spec fn History.ever_uses(self, name: [S]) -> Bool {
  any version in 0..=@steps.size { @uses(version, name) }
}

// The path is in use now, and what's there had this name at some version.
pub spec fn History.is_holder(self, path: [S], name: [S]) -> Bool {
  @uses(@steps.size, path) and any version in 0..=@steps.size { @held(path, version, name) }
}
