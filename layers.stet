// Finds where the holders of former names are now, by going back through the history.
//
// Going back through a merge gives each rule and each mark to all of the merge's sources, so they
// can double at every step. So the names are first followed forward, which is cheap, and only the
// paths that they take are followed back through a merge.
//
// A name may have had several holders, and only the latest one counts. Which that is can't be known
// until the later versions are done. So versions are only taken together while that stays small.
//
// `try_walk_back` is the one walk. `all_layers` uses it to find what each step vacated, by way of
// `layers_by_halves`, and `whole_layer` uses it to find all of a published version's names.

part of renaming

// These two set a walk's `limit`, which decides how the work is split, and never where a name goes.
// If it's too low, versions are split that needn't be, and each part walks back from the present
// again. If it's too high, more is wasted before a walk gives up.

// Each of a step's rules adds a few marks and rules to a walk, at its prefix, its target and the
// holes that those leave. This is more than that, so only merges can go past the limit.
const limit_per_rule = 8

// A finished layer that's really large shows that the others may be. So a later walk may be this
// many times as large as the widest, or else it would give up on layers that are much the same.
const limit_per_widest = 2

// Some paths that are in use at one version, and rules that take them to the present.
type Layer<S: Key + Copy + Owned> { paths: Branches<S>, targets: Targets<S> }

// Has the paths to follow back through a merge, under that step's position.
type Routes<S: Key + Copy + Owned> = Map<Int, Branches<S>>

// What's found on the way back to a version.
type Walk<S: Key + Copy + Owned> {
  // This has all of the names that are in use at that version.
  oldest: Layer<S>,
  // The layers that were asked for, latest first.
  layers: List<Layer<S>>,
}

// Returns a layer for each version, from the present back. The present's has all its paths. Each
// other one has those of `names` that it was the last to use, and may have more.
fn History.all_layers(self, names: Branches<S>) -> List<Layer<S>> {
  claim @has_layers(result, names)

  limit = limit_per_rule * total_of_rules(@steps, step => step.moves.rule_count())
  [@present_layer()].list() + @layers_by_halves(names, 0, @steps.size, limit)
}

// Returns the layers for the versions `from..to`, latest first. If one walk for all of them gives
// up, this does the later half, and then the earlier half for just the names that are left.
fn History.layers_by_halves(
  self,
  names: Branches<S>,
  from: Int,
  to: Int,
  limit: Int,
) -> List<Layer<S>> {
  proved require 0 <= from <= to <= @steps.size
  claim @are_layers(result, names, from, to)
  claim terminates
  decreases to - from

  if take @try_walk_back(names, from, to, limit) is some(walk) { return take walk.layers }

  middle = (from + to) / 2

  // allow(deep-input): each call halves the range, so it goes at most 48 levels deep.
  later = @layers_by_halves(names, middle, to, limit)

  widest = later.max_by(layer => layer.size())?.size() else 0
  unsettled = names.difference(paths_of(later))
  earlier = @layers_by_halves(unsettled, from, middle, max(limit, limit_per_widest * widest))
  proof joining_layers(self, names, unsettled, from, middle, to, later, earlier)
  later + earlier
}

// Returns a layer that has all of `names` that are in use at the version.
fn History.whole_layer(self, version: Int, names: Branches<S>) -> Layer<S> {
  proved require 0 <= version <= @steps.size
  claim @has_all(result, names, version)

  walk = @try_walk_back(names, version, version, limit: 0) else panic("one version has no limit")
  take walk.oldest
}

// Goes back from the present to version `from`, and makes a layer for each version in `from..to`.
// If there are several, it gives up when a merge would have to multiply more than `limit` marks and
// rules.
fn History.try_walk_back(self, names: Branches<S>, from: Int, to: Int, limit: Int) -> Walk<S>? {
  proved require 0 <= from <= to <= @steps.size
  claim if to - from <= 1 { result is not none }
  claim if result is some(walk) {
    @has_all(walk.oldest, names, from) and @are_layers(walk.layers, names, from, to)
  }

  // The oldest version's names are followed even if no layers are asked for.
  end = max(to, from + 1)
  routes = @routes(names, from, end)
  var oldest = @present_layer(), layers = List<Layer<S>>()
  for at in reverse from..@steps.size {
    invariant @is_walk(oldest, names, from, end, at) and @are_layers(layers, names, min(at, to), to)

    if to - from > 1 and routes.has(at) and oldest.size_in(@steps[at].area) > limit { return none }

    before = @routed_origins(at, routes, oldest.paths)
    proof finding_routed_origins(self, names, from, end, routes, at, oldest, before)
    if at < to {
      layer = @steps[at].vacated(before, oldest)
      proof vacating(self, names, from, end, at, oldest, before, layer)
      layers.push(layer)
    }

    spec (after, inside) = (oldest, before)
    @steps[at].rewind_layer(edit oldest, before)
    proof walking_back(self, names, from, end, at, after, inside, oldest)
  }

  proof names_are_wanted(self, names, from, end, from)
  Walk { oldest, layers }
}

fn History.present_layer(self) -> Layer<S> {
  claim @is_right(result, @steps.size) and are_used(result.paths, @steps, @steps.size)

  targets = Map<List<S>, List<S>>()
  proof no_rules_lead_nowhere(targets, @steps, @steps.size)
  Layer { paths: @present, targets: PrefixMap.new(targets) }
}

// Follows whatever has one of the names at a version in `from..to`, as far as the last merge that
// needs a route.
fn History.routes(self, names: Branches<S>, from: Int, to: Int) -> Routes<S> {
  proved require 0 <= from <= @steps.size
  claim @are_routes(result, names, from, to)

  var routes = Map<Int, Branches<S>>()
  last_merge = @steps.find_last_where(step => step.can_multiply()) else return routes
  var places = copy names
  proof only_names_are_wanted_at_first(self, names, from, to)
  for at in from..last_merge + 1 {
    invariant @are_routes(routes, names, from, to) and @has_wanted(places, names, from, to, at)

    step = @steps[at]
    carried = places.intersection(step.allowed)
    var landed = step.image(carried)
    if at + 1 < to { landed = landed.union(names.intersection(step.area)) }
    proof following_the_wanted(self, names, from, to, at, places, carried, landed)
    places.replace_in(step.area, landed)
    if step.can_multiply() { routes[at] = carried }
  }

  routes
}

// A merge whose targets were all free is like a move, and gives each place one origin at most.
fn Step.can_multiply(self) -> Bool {
  if @is_move { return false }
  back = @moves.reversed_rules() catch SharedTarget(_) { return true }
  not @allowed.intersection(@moves.ruled_out(back)).is_empty()
}

// Returns the paths in a step's area that it sends into `after`. If the step has a route, it
// leaves out those that aren't on it.
fn History.routed_origins(self, at: Int, routes: Routes<S>, after: Branches<S>) -> Branches<S> {
  proved require 0 <= at < @steps.size and @steps[at].allowed.covers(@route(routes, at))
  claim @steps[at].are_origins(result, @route(routes, at), after)

  step = @steps[at]
  step.moves.preimage_within(after, step.area, routes.get(at) else step.allowed)
}

// Returns the layer of the paths of `before` that the next version's layer doesn't have.
fn Step.vacated(self, before: Branches<S>, after: Layer<S>) -> Layer<S> {
  proved require @area.covers(before)
  claim @vacates(result, before, after)

  paths = before.difference(after.paths)
  targets = PrefixMap.new(@moves.targets_for(paths, @area, after.targets))
  Layer { paths, targets }
}

// Turns the next version's layer into this one's, given the paths that it's to have in the area.
fn Step.rewind_layer(self, edit layer: Layer<S>, take before: Branches<S>) {
  proved require @area.covers(before)
  claim @rewinds(layer, old before, old layer)

  @moves.put_before(edit layer.targets, @area, before)
  layer.paths.replace_in(@area, before)
}

fn Layer.size(self) -> Int { @paths.marks.entries.size + @targets.entries.size }

fn Layer.size_in(self, area: Branches<S>) -> Int {
  @paths.marks.entries.count((root, _) => area.has(root))
    + @targets.entries.count((from, _) => area.has(from))
}

// Returns the paths that any of the layers has.
fn paths_of<S: Key + Copy + Owned>(layers: [Layer<S>]) -> Branches<S> {
  claim every path: AnyPath<S> {
    result.contains(path.segments) == any layer in layers { layer.paths.contains(path.segments) }
  }

  claim terminates

  if layers.is_empty() { return Branches.nothing() }
  if layers.size == 1 { return layers[0].paths }

  // allow(deep-input): each call halves the list, so it goes at most 48 levels deep.
  paths_of(layers[..layers.size / 2]).union(paths_of(layers[layers.size / 2..]))
}
