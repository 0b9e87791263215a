// Finds where the holders of former names are now, by going back through the history.
//
// Going back through a merge gives each rule and each mark to all of the merge's sources, so they
// can double at every step. So the names are first followed forward, which is cheap, and only the
// paths that they take are followed back through a merge.

part of renaming

// Some paths that are in use at one version, and rules that take them to the present.
type Layer<S: Key + Copy + Owned> { paths: Branches<S>, targets: Targets<S> }

// Has the paths to follow back through each merge, under that step's position.
type Routes<S: Key + Copy + Owned> = Map<Int, Branches<S>>

// Returns a layer for each version, from the present back. The present's has all its paths. Each
// other one has those of `names` that it was the last to use, and may have more.
fn History.layers(self, names: Branches<S>) -> List<Layer<S>> {
  routes = @routes(names, 0, @steps.size)
  var walk = @present_layer(), layers = [@present_layer()].list()
  for at in reverse 0..@steps.size {
    before = @routed_origins(at, routes, walk.paths)
    layers.push(@steps[at].vacated(before, walk))
    @steps[at].rewind_layer(edit walk, before)
  }

  layers
}

// Returns a layer that has all of `names` that are in use at the version.
fn History.whole_layer(self, version: Int, names: Branches<S>) -> Layer<S> {
  proved require 0 <= version <= @steps.size

  routes = @routes(names, version, version + 1)
  var walk = @present_layer()
  for at in reverse version..@steps.size {
    before = @routed_origins(at, routes, walk.paths)
    @steps[at].rewind_layer(edit walk, before)
  }

  walk
}

fn History.present_layer(self) -> Layer<S> {
  Layer { paths: @present, targets: PrefixMap.new(Map<List<S>, List<S>>()) }
}

// Follows whatever has one of the names at a version in `from..to`, as far as the last merge.
fn History.routes(self, names: Branches<S>, from: Int, to: Int) -> Routes<S> {
  proved require 0 <= from <= @steps.size

  var routes = Map<Int, Branches<S>>()
  last_merge = @steps.find_last_where(step => not step.is_move) else return routes
  var places = copy names
  for at in from..last_merge + 1 {
    step = @steps[at]
    carried = places.intersection(step.allowed)
    var landed = step.image(carried)
    if at + 1 < to { landed = landed.union(names.intersection(step.area)) }
    places.replace_in(step.area, landed)
    if not step.is_move { routes[at] = carried }
  }

  routes
}

// Returns the paths in a step's area that it sends into `after`. At a merge, it leaves out those
// that aren't on a route.
fn History.routed_origins(self, at: Int, routes: Routes<S>, after: Branches<S>) -> Branches<S> {
  proved require 0 <= at < @steps.size

  step = @steps[at]
  step.moves.preimage_within(after, step.area, routes.get(at) else step.allowed)
}

// Returns the layer of the paths of `before` that the next version's layer doesn't have.
fn Step.vacated(self, before: Branches<S>, after: Layer<S>) -> Layer<S> {
  proved require @area.covers(before)

  paths = before.difference(after.paths)
  targets = PrefixMap.new(@moves.targets_for(paths, @area, after.targets))
  Layer { paths, targets }
}

// Turns the next version's layer into this one's, given the paths that it's to have in the area.
fn Step.rewind_layer(self, edit layer: Layer<S>, take before: Branches<S>) {
  proved require @area.covers(before)

  @moves.put_before(edit layer.targets, @area, before)
  layer.paths.replace_in(@area, before)
}
