// For layers.stet: why a walk back that only takes some routes through the merges still finds each
// name's holder.

part of renaming

// What's at this path had one of the names, at a version in `from..to` that's no later than this.
spec fn History.wants(
  self,
  names: Branches<S>,
  from: Int,
  to: Int,
  version: Int,
  path: [S],
) -> Bool {
  opaque

  @uses(version, path) and any start in from..min(to, version + 1) {
    any name: AnyPath<S> {
      names.contains(name.segments)
        and @uses(start, name.segments)
        and @followed(start, version, name.segments) == path
    }
  }
}

spec fn History.has_wanted(
  self,
  set: Branches<S>,
  names: Branches<S>,
  from: Int,
  to: Int,
  version: Int,
) -> Bool {
  every path: AnyPath<S> {
    if @wants(names, from, to, version, path.segments) { set.contains(path.segments) }
  }
}

proof fn names_are_wanted<S: Key + Copy + Owned>(
  history: History<S>,
  names: Branches<S>,
  from: Int,
  to: Int,
  version: Int,
) {
  require from <= version < to
  claim every name: AnyPath<S> {
    if names.contains(name.segments) and history.uses(version, name.segments) {
      history.wants(names, from, to, version, name.segments)
    }
  }
}

proof fn only_names_are_wanted_at_first<S: Key + Copy + Owned>(
  history: History<S>,
  names: Branches<S>,
  from: Int,
  to: Int,
) {
  claim history.has_wanted(names, names, from, to, from)
}

proof fn staying_wanted<S: Key + Copy + Owned>(
  history: History<S>,
  names: Branches<S>,
  from: Int,
  to: Int,
  at: Int,
  path: [S],
) {
  require 0 <= from <= at < history.steps.size, history.wants(names, from, to, at, path)

  spec step = history.steps[at]
  claim history.wants(names, from, to, at + 1, step.moves.moved(path)) and step.admits(path)

  rewinding_a_path(history.steps, at, path)
  prove every start in from..min(to, at + 1) {
    every name: AnyPath<S> {
      if history.followed(start, at, name.segments) == path {
        history.followed(start, at + 1, name.segments) == step.moves.moved(path)
      }
    }
  }
}

// A wanted path has just been given one of the names, or else it comes from a wanted path.
proof fn becoming_wanted<S: Key + Copy + Owned>(
  history: History<S>,
  names: Branches<S>,
  from: Int,
  to: Int,
  at: Int,
  end: [S],
) {
  require 0 <= from <= at < history.steps.size, history.wants(names, from, to, at + 1, end)

  spec moves = history.steps[at].moves
  claim (at + 1 < to and names.contains(end)) or any path: AnyPath<S> {
    history.wants(names, from, to, at, path.segments) and moves.moved(path.segments) == end
  }

  prove every start in from..min(to, at + 1) {
    every name: AnyPath<S> {
      if names.contains(name.segments)
          and history.uses(start, name.segments)
          and history.followed(start, at + 1, name.segments) == end {
        any path: AnyPath<S> {
          history.wants(names, from, to, at, path.segments) and moves.moved(path.segments) == end
        }
      }
    }
  } by {
    staying_in_use(history.steps, start, at, name.segments)
    path = AnyPath { segments: history.followed(start, at, name.segments) }
    prove history.wants(names, from, to, at, path.segments) and moves.moved(path.segments) == end
  }
}

// The route has only allowed paths, and all the wanted ones in the step's area.
spec fn History.is_route(
  self,
  route: Branches<S>,
  names: Branches<S>,
  from: Int,
  to: Int,
  at: Int,
) -> Bool {
  0 <= at < @steps.size and @steps[at].allowed.covers(route) and every path: AnyPath<S> {
    if @wants(names, from, to, at, path.segments) and @steps[at].area.contains(path.segments) {
      route.contains(path.segments)
    }
  }
}

spec fn History.are_routes(
  self,
  routes: Routes<S>,
  names: Branches<S>,
  from: Int,
  to: Int,
) -> Bool {
  every at, route in routes { @is_route(route, names, from, to, at) }
}

spec fn History.route(self, routes: Routes<S>, at: Int) -> Branches<S> {
  require 0 <= at < @steps.size

  routes.get(at) else @steps[at].allowed
}

proof fn following_the_wanted<S: Key + Copy + Owned>(
  history: History<S>,
  names: Branches<S>,
  from: Int,
  to: Int,
  at: Int,
  places: Branches<S>,
  carried: Branches<S>,
  landed: Branches<S>,
) {
  require 0 <= from <= at < history.steps.size, history.has_wanted(places, names, from, to, at)

  spec step = history.steps[at]

  require every path: AnyPath<S> {
    carried.contains(path.segments)
      == (places.contains(path.segments) and step.allowed.contains(path.segments))
  }

  require every end: AnyPath<S> {
    landed.contains(end.segments)
      == (step.moves.reaches(carried, end.segments)
        or (at + 1 < to and names.contains(end.segments) and step.area.contains(end.segments)))
  }

  claim history.is_route(carried, names, from, to, at) and step.area.covers(landed)
  claim every end: AnyPath<S> {
    if history.wants(names, from, to, at + 1, end.segments) {
      if step.area.contains(end.segments) {
        landed.contains(end.segments)
      } else {
        places.contains(end.segments)
      }
    }
  } by {
    becoming_wanted(history, names, from, to, at, end.segments)
    rewinding_a_path(history.steps, at, end.segments)
  }
}

// The layer's paths are in use at the version, and its rules take them to the present.
spec fn History.is_right(self, layer: Layer<S>, version: Int) -> Bool {
  every name: AnyPath<S> {
    if layer.paths.contains(name.segments) {
      @uses(version, name.segments)
        and moved(layer.targets.entries, name.segments)
          == @followed(version, @steps.size, name.segments)
    }
  }
}

spec fn History.is_walk(
  self,
  walk: Layer<S>,
  names: Branches<S>,
  from: Int,
  to: Int,
  version: Int,
) -> Bool {
  @is_right(walk, version) and @has_wanted(walk.paths, names, from, to, version)
}

spec fn History.has_all(self, layer: Layer<S>, names: Branches<S>, version: Int) -> Bool {
  @is_right(layer, version) and every name: AnyPath<S> {
    if names.contains(name.segments) and @uses(version, name.segments) {
      layer.paths.contains(name.segments)
    }
  }
}

// The layer is right, and has each of the names that the version was the last to use.
spec fn History.is_layer(self, layer: Layer<S>, names: Branches<S>, version: Int) -> Bool {
  @is_right(layer, version) and every name: AnyPath<S> {
    if names.contains(name.segments) and @last_uses(version, name.segments) {
      layer.paths.contains(name.segments)
    }
  }
}

spec fn History.are_layers(
  self,
  layers: [Layer<S>],
  names: Branches<S>,
  from: Int,
  to: Int,
) -> Bool {
  layers.size == to - from and every i, layer in layers { @is_layer(layer, names, to - 1 - i) }
}

spec fn Step.are_origins(
  self,
  before: Branches<S>,
  route: Branches<S>,
  after: Branches<S>,
) -> Bool {
  every path: AnyPath<S> {
    before.contains(path.segments)
      == (route.contains(path.segments) and after.contains(@moves.moved(path.segments)))
  }
}

// `before` has the wanted paths in the step's area, and only allowed ones that land in `after`.
spec fn History.are_routed(
  self,
  before: Branches<S>,
  after: Branches<S>,
  names: Branches<S>,
  from: Int,
  to: Int,
  at: Int,
) -> Bool {
  @is_route(before, names, from, to, at) and @steps[at].moves.sends_into(before, after)
}

proof fn finding_routed_origins<S: Key + Copy + Owned>(
  history: History<S>,
  names: Branches<S>,
  from: Int,
  to: Int,
  routes: Routes<S>,
  at: Int,
  after: Layer<S>,
  before: Branches<S>,
) {
  require 0 <= from <= at < history.steps.size, history.are_routes(routes, names, from, to)
  require history.is_walk(after, names, from, to, at + 1)

  spec step = history.steps[at]

  require step.are_origins(before, history.route(routes, at), after.paths)

  claim history.are_routed(before, after.paths, names, from, to, at) and step.area.covers(before)

  prove every path: AnyPath<S> {
    if history.wants(names, from, to, at, path.segments) and step.area.contains(path.segments) {
      before.contains(path.segments)
    }
  } by {
    staying_wanted(history, names, from, to, at, path.segments)
  }
}

// A path that the step admits, and sends into a right layer, is in use and goes on from there.
proof fn landing_in_a_layer<S: Key + Copy + Owned>(
  history: History<S>,
  at: Int,
  after: Layer<S>,
  path: [S],
) {
  require 0 <= at < history.steps.size, history.is_right(after, at + 1)

  spec end = history.steps[at].moves.moved(path)

  require history.steps[at].admits(path), after.paths.contains(end)

  claim history.uses(at, path)
  claim moved(after.targets.entries, end) == history.followed(at, history.steps.size, path)

  following_from_the_front(history.steps, at, history.steps.size, path)
}

spec fn Step.vacates(self, layer: Layer<S>, before: Branches<S>, after: Layer<S>) -> Bool {
  @moves.sends_on(layer.paths, layer.targets.entries, after.targets.entries)
    and every path: AnyPath<S> {
      layer.paths.contains(path.segments)
        == (before.contains(path.segments) and not after.paths.contains(path.segments))
    }
}

proof fn vacating<S: Key + Copy + Owned>(
  history: History<S>,
  names: Branches<S>,
  from: Int,
  to: Int,
  at: Int,
  after: Layer<S>,
  before: Branches<S>,
  layer: Layer<S>,
) {
  require from <= at < to, history.are_routed(before, after.paths, names, from, to, at)
  require history.is_right(after, at + 1), history.steps[at].vacates(layer, before, after)
  claim history.is_layer(layer, names, at)

  prove every name: AnyPath<S> {
    if layer.paths.contains(name.segments) {
      history.uses(at, name.segments)
        and moved(layer.targets.entries, name.segments)
          == history.followed(at, history.steps.size, name.segments)
    }
  } by {
    landing_in_a_layer(history, at, after, name.segments)
  }

  names_are_wanted(history, names, from, to, at)
  prove every name: AnyPath<S> {
    if names.contains(name.segments) and history.last_uses(at, name.segments) {
      layer.paths.contains(name.segments)
    }
  } by {
    rewinding_a_path(history.steps, at, name.segments)
  }
}

spec fn Step.rewinds(self, layer: Layer<S>, before: Branches<S>, after: Layer<S>) -> Bool {
  @moves.is_put_before(layer.targets.entries, after.targets.entries, @area, before)
    and every path: AnyPath<S> {
      layer.paths.contains(path.segments)
        == if @area.contains(path.segments) {
          before.contains(path.segments)
        } else {
          after.paths.contains(path.segments)
        }
    }
}

proof fn walking_back<S: Key + Copy + Owned>(
  history: History<S>,
  names: Branches<S>,
  from: Int,
  to: Int,
  at: Int,
  after: Layer<S>,
  before: Branches<S>,
  walk: Layer<S>,
) {
  require 0 <= from <= at, history.are_routed(before, after.paths, names, from, to, at)
  require history.is_walk(after, names, from, to, at + 1),
    history.steps[at].rewinds(walk, before, after)
  claim history.is_walk(walk, names, from, to, at)

  prove every name: AnyPath<S> {
    if walk.paths.contains(name.segments) {
      history.uses(at, name.segments)
        and moved(walk.targets.entries, name.segments)
          == history.followed(at, history.steps.size, name.segments)
    }
  } by {
    landing_in_a_layer(history, at, after, name.segments)
  }

  prove every path: AnyPath<S> {
    if history.wants(names, from, to, at, path.segments) { walk.paths.contains(path.segments) }
  } by {
    staying_wanted(history, names, from, to, at, path.segments)
  }
}

// A name that's in a later layer wasn't last used by an earlier version, so it can be left out
// there.
proof fn joining_layers<S: Key + Copy + Owned>(
  history: History<S>,
  names: Branches<S>,
  unsettled: Branches<S>,
  from: Int,
  middle: Int,
  to: Int,
  later: [Layer<S>],
  earlier: [Layer<S>],
) {
  require 0 <= from <= middle <= to <= history.steps.size
  require history.are_layers(later, names, middle, to),
    history.are_layers(earlier, unsettled, from, middle)
  require every name: AnyPath<S> {
    unsettled.contains(name.segments)
      or not names.contains(name.segments)
      or any layer in later { layer.paths.contains(name.segments) }
  }

  claim history.are_layers(later + earlier, names, from, to)
}

// There's a layer for each version, from the present back, and the present's has all its paths.
spec fn History.has_layers(self, layers: [Layer<S>], names: Branches<S>) -> Bool {
  @are_layers(layers, names, 0, @steps.size + 1) and are_used(layers[0].paths, @steps, @steps.size)
}
