// Finds the old paths behind a new one, or behind each key of a map.

part of renaming

// Returns all the old paths that end up at this one. There may be none, and the path itself is one
// of them if the table leaves it where it is.
pub fn Renaming.origins(self, path: [S]) -> Set<List<S>> {
  claim @are_origins(result, path)

  @origins_below(path, 0, Set.of([List<S>()]))
}

// Pulls the entries of `later` back through this table: each path that ends up exactly at one of
// its keys gets that key's value in `found`. This is how rules are composed, and how a set's marks
// are taken back. It stops early once `found` has more than `limit` entries.
fn Renaming.pull_back<S: Key + Copy + Owned, V: Copy + Owned + Equal>(
  self,
  later: Map<List<S>, V>,
  edit found: Map<List<S>, V>,
  scope: Scope<S>,
  limit: Int = Size.max_items(),
) {
  proved require scope is not :only(paths, area) or @sends_into(paths, area)
  claim @is_pulled_back(found, old found, later, scope)
  claim found.size > limit or every start: AnyPath<S> {
    if scope.wants(start.segments) and later.has(@moved(start.segments)) {
      found.has(start.segments)
    }
  }

  var cache = @origin_cache()
  for end, value in later {
    invariant every start: AnyPath<S> {
      if scope.wants(start.segments) and later.has(@moved(start.segments)) {
        _rest.has(@moved(start.segments)) or found.has(start.segments)
      }
    }

    if scope is :only(_, area) and not area.has(end) { continue }
    spec before = found
    starts = @cached_origins(edit cache, end).into_list()
    spec listed = starts
    for at, start in take starts {
      invariant @is_pulled_back(found, old found, later, scope)
      invariant every key, _ in before { found.has(key) }
      invariant every i in 0..at { found.has(listed[i]) or not scope.wants(listed[i]) }

      prove @moved(AnyPath { segments: start }.segments) == end
      if scope is not :only(paths, _) or paths.has(start) { found.put(start, value) }
    }

    if found.size > limit { return }
  }
}

// Which paths a search wants: all of them, or only a set's. That comes with an area where they all
// end up, so that no other place has to be looked at.
type Scope<S: Key + Copy + Owned> = all | only(read Branches<S>, read Branches<S>)

// Returns a path's origins, given those of its first `known` segments. `above` may have other paths
// too, and may leave out any that have a rule of their own.
fn Renaming.origins_below(self, path: [S], known: Int, above: Set<List<S>>) -> Set<List<S>> {
  proved require 0 <= known <= path.size and has_followers(self, above, path[..known])
  claim @are_origins(result, path)

  // These are only candidates, since a longer rule may send them somewhere else.
  var found = Set<List<S>>()
  for origin in above {
    invariant every start in found { @moved(start) == path }
    invariant every start in above {
      _rest.has(start) or is_settled(self, path, start + path[known..], found)
    }

    // The path itself is nearly always a candidate, and can be tried without a copy.
    if origin == path[..known] and not sends(@targets, path, path) { continue }
    candidate = origin + path[known..]
    if sends(@targets, candidate, path) { found.put(candidate) }
  }

  for size in known..path.size + 1 {
    sources = @sources.get(path[..size]) else continue
    for at, from in sources {
      invariant every start in found { @moved(start) == path }
      invariant has_extended(self, path, known, above, found)
      invariant has_undone_rules(self, path, known, size, found)
      invariant every i in 0..at { is_settled(self, path, sources[i] + path[size..], found) }

      candidate = from + path[size..]
      if sends(@targets, candidate, path) { found.put(candidate) }
    }
  }

  prove every start: AnyPath<S> { is_settled(self, path, start.segments, found) } by {
    every_origin_is_a_candidate(self, path, known, above, start.segments, found)
  }

  found
}

// Keeps some origins during a search for many paths. A rule inside another's branch leaves a hole
// where that branch lands, and holes are where candidates drop out. So each hole's origins are kept
// once they're found. Otherwise every merged branch would be tried again for every path in it.
type OriginCache<S: Key + Copy + Owned> {
  holes: PrefixMap<S, ()>,
  origins: Map<List<S>, Set<List<S>>>,
}

fn Renaming.origin_cache(self) -> OriginCache<S> {
  claim @knows(result)

  var holes = Map<List<S>, ()>()
  for from, _ in @targets.entries {
    place = inherited_destination(@targets, from)
    if place != from { holes[place] = () }
  }

  var origins = Map<List<S>, Set<List<S>>>()
  origins[[]] = @origins([])
  OriginCache { holes: PrefixMap.new(holes), origins }
}

// Does what `origins` does, but starts from the deepest hole that the path is in.
fn Renaming.cached_origins(self, edit cache: OriginCache<S>, path: [S]) -> Set<List<S>> {
  proved require @knows(cache)
  claim @knows(cache) and @are_origins(result, path)

  var known = 0
  for size in 1..path.size + 1 {
    invariant 0 <= known < size and cache.origins.has(path[..known]) and @knows(cache)

    place = path[..size]
    if cache.holes.get(place) is none { continue }
    if not cache.origins.has(place) {
      found = @origins_below(place, known, cache.origins[path[..known]])
      cache.origins[copy place] = found
    }

    known = size
  }

  @origins_below(path, known, cache.origins[path[..known]])
}

// The set has just the paths that this table sends to `end`.
pub spec fn Renaming.are_origins(self, starts: Set<List<S>>, end: [S]) -> Bool {
  every start: AnyPath<S> {
    starts.has(start.segments) == (@moved(start.segments) == end)
  }
}

spec fn Scope.wants(self, path: [S]) -> Bool { self is not :only(paths, _) or paths.contains(path) }

// `found` has all the keys of `before`. Each value is as it was, or is the one that `later` has for
// the place where that key ends up.
spec fn Renaming.is_pulled_back<S: Key + Copy + Owned, V: Copy + Owned + Equal>(
  self,
  found: Map<List<S>, V>,
  before: Map<List<S>, V>,
  later: Map<List<S>, V>,
  scope: Scope<S>,
) -> Bool {
  (every key, _ in before { found.has(key) }) and every key, value in found {
    before.get(key) == value or (scope.wants(key) and later.get(@moved(key)) == value)
  }
}

// The origins that have been kept are right, and the root's are among them.
spec fn Renaming.knows(self, cache: OriginCache<S>) -> Bool {
  cache.origins.has([]) and every place, starts in cache.origins { @are_origins(starts, place) }
}
