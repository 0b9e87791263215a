// Why a published version's layer decides for its former names, and for no others.

part of renaming

// `layers` is `plain` with one more, just behind the first.
spec fn has_extra_layer<S: Key + Copy + Owned>(layers: [Layer<S>], plain: [Layer<S>]) -> Bool {
  plain.size > 0
    and layers.size == plain.size + 1
    and identical(layers[0], plain[0])
    and every i in 1..plain.size { identical(layers[i + 1], plain[i]) }
}

// The layers are the history's own, with the published version's just behind the present's.
spec fn History.favors(
  self,
  published: Int,
  names: Branches<S>,
  plain: [Layer<S>],
  layers: [Layer<S>],
) -> Bool {
  @has_version(published)
    and @has_layers(plain, names)
    and has_extra_layer(layers, plain)
    and @is_right(layers[1], published)
    and every name: AnyPath<S> {
      @uses(@steps.size, name.segments)
        or if @uses(published, name.segments) {
          layers[1].paths.contains(name.segments)
        } else {
          names.contains(name.segments)
        }
    }
}

// The version whose holder a name goes to, given the last one at which the name is in use.
spec fn History.favored(self, published: Int, last: Int, name: [S]) -> Int {
  if last < @steps.size and @uses(published, name) { published } else { last }
}

proof fn favors_name<S: Key + Copy + Owned>(
  history: History<S>,
  published: Int,
  names: Branches<S>,
  plain: [Layer<S>],
  layers: [Layer<S>],
  last: Int,
  name: [S],
) {
  require history.favors(published, names, plain, layers)
  require history.has_version(last), history.last_uses(last, name)
  claim overlaid(layers, name) is some(end)
    and end == history.followed(history.favored(published, last, name), history.steps.size, name)
    and history.is_holder(end, name)

  if last == history.steps.size or not history.uses(published, name) {
    redirects_name(history, plain, names, last, name)
  }

  staying_in_use(history.steps, history.favored(published, last, name), history.steps.size, name)
}

proof fn favors_every_name<S: Key + Copy + Owned>(
  history: History<S>,
  published: Int,
  names: Branches<S>,
  plain: [Layer<S>],
  layers: [Layer<S>],
  redirects: Renaming<S>,
) {
  require history.favors(published, names, plain, layers), redirects.overlays(layers)
  claim every version in 0..=history.steps.size {
    every name: AnyPath<S> {
      if history.uses(version, name.segments) {
        end = redirects.moved(name.segments)
        last = history.last_use(history.steps.size, name.segments)
        chosen = history.favored(published, last, name.segments)
        history.is_holder(end, name.segments)
          and end == history.followed(chosen, history.steps.size, name.segments)
      }
    }
  } by {
    last = history.last_use(history.steps.size, name.segments)
    favors_name(history, published, names, plain, layers, last, name.segments)
  }

  claim every from, _ in redirects.targets.entries { history.ever_uses(from) } by {
    (at, latest) = (first_with(layers, from), history.steps.size)
    version = if at == 0 { latest } else if at == 1 { published } else { latest - at + 1 }
    if at > 1 { prove history.is_layer(plain[at - 1], names, version) }
  }
}

// The table sends each name to where its latest holder is now, and has no rule for any other path.
internal spec fn History.forwards_to_latest(self, redirects: Renaming<S>) -> Bool {
  (every from, _ in redirects.targets.entries { @ever_uses(from) })
    and every version in 0..=@steps.size {
      every name: AnyPath<S> {
        if @last_uses(version, name.segments) {
          redirects.moved(name.segments) == @followed(version, @steps.size, name.segments)
        }
      }
    }
}

proof fn forwarding_a_path_alike<S: Key + Copy + Owned>(
  history: History<S>,
  one: Renaming<S>,
  other: Renaming<S>,
  path: [S],
) {
  require history.forwards_to_latest(one), history.forwards_to_latest(other)
  claim one.moved(path) == other.moved(path)

  name = AnyPath { segments: path }
  if history.ever_uses(path) {
    prove history.last_uses(history.last_use(history.steps.size, path), name.segments)
  } else if not path.is_empty() {
    forwarding_a_path_alike(history, one, other, parent(path))
  }
}

internal proof fn latest_forwarding_is_unique<S: Key + Copy + Owned>(
  history: History<S>,
  one: Renaming<S>,
  other: Renaming<S>,
) {
  require history.forwards_to_latest(one), history.forwards_to_latest(other)
  claim every path: List<S> { one.moved(path) == other.moved(path) } by {
    forwarding_a_path_alike(history, one, other, path)
  }
}
