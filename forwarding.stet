// Builds the table that redirects every name that a history has ever used.

part of renaming

// Returns the table that sends each name that's in use at any version to where its latest holder is
// now. Names that were never in use get no rule, and just follow their parents.
pub fn History.forwarding(self) -> Renaming<S> {
  // A name's latest holder either has it now, or lost it at a step whose area has that name.
  var used = @present, onward = PrefixMap.new(Map<List<S>, List<S>>())
  var layers: List<Layer<S>> = [Layer { paths: used, targets: onward }]
  for at in reverse 0..@steps.size { layers.push(@steps[at].rewind_table(edit used, edit onward)) }
  overlay(layers)
}

// Returns the table that sends each path where the first layer that has it does.
fn overlay<S: Key + Copy + Owned>(layers: [Layer<S>]) -> Renaming<S> {
  // A path that has no mark or rule in any layer follows its parent, in the same layer.
  var cuts = Set<List<S>>()
  for layer in layers {
    for root, _ in layer.paths.marks.entries { cuts.add(root) }
    for from, _ in layer.targets.entries { cuts.add(from) }
  }

  index = index_by_root(layers)
  var targets = Map<List<S>, List<S>>()
  for cut in cuts {
    at = first_layer_with(layers, index, cut)
    if at < layers.size { targets[cut] = destination(layers[at].targets, cut) }
  }

  reduce(targets)
}

// Has each layer's position, under the root of each of its branches.
type LayerIndex<S: Key + Copy + Owned> = PrefixMap<S, List<Size>>

fn index_by_root<S: Key + Copy + Owned>(layers: [Layer<S>]) -> LayerIndex<S> {
  var positions = Map<List<S>, List<Size>>()
  for at, layer in layers {
    for root, is_in in layer.paths.marks.entries {
      if is_in { positions.get_or_insert(root, []).push(at) }
    }
  }

  PrefixMap.new(positions)
}

// Returns the position of the first layer that has the path, or the number of layers if none does.
fn first_layer_with<S: Key + Copy + Owned>(
  layers: [Layer<S>],
  index: LayerIndex<S>,
  path: [S],
) -> Int {
  var first = layers.size
  for size in 0..path.size + 1 {
    positions = index.get(path[..size]) else continue
    for at in positions {
      if at < first and layers[at].paths.has(path) { first = at }
    }
  }

  first
}
