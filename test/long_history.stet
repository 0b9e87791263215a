// Records long and wide histories, checks their answers, and limits how long each call takes.
import random
import renaming { Renaming, Rule }
import ./checks { check, record, timed }

// Some moves, and the path of each folder at each version.
data Reorganized { moves: List<Renaming<Text>>, versions: List<List<List<Text>>> }

// Makes 300 folders in four levels, and then renames or moves 1,000 of them. None is put under one
// that's more than `deepest_parent` levels down, and no name is used twice.
fn reorganize(deepest_parent: Int) -> Reorganized {
  var rng = random.new(1), folders = List<List<Text>>(), moves = List<Renaming<Text>>()
  for n in 0..300 {
    folders.push(if n < 4 { ["f{n}"] } else { folders[n / 4 - 1] + ["f{n}"] })
  }

  var versions = [folders].list()
  while moves.size < 1000 {
    (from, other) = (copy folders[rng.below(300)], copy folders[rng.below(300)])
    parent = if rng.below(3) == 0 { copy from[..from.size - 1] } else { other }
    if parent.starts_with(from) or parent.size > deepest_parent { continue }

    to = parent + ["n{moves.size}"]
    moves.push(Renaming.of([Rule { from, to }]))
    folders =
      folders.map(path => if path.starts_with(from) { to + path[from.size..] } else { path })
    versions.push(folders)
  }

  Reorganized { moves, versions }
}

fn sends(moves: Renaming<Text>, starts: [List<Text>], ends: [List<Text>]) -> Bool {
  starts.map(start => moves.apply(start)) == ends
}

// Checks each of a history's calls against where the folders really were.
fn follow(name: Str, tree: Reorganized, limit: Duration, reuses_names: Bool = false) {
  (first, last, latest) = (tree.versions[0], tree.versions[tree.moves.size], tree.moves.size)
  history = timed("{name}, record", limit, () => record(tree.moves))

  forward = timed("{name}, forward", limit, () => history.between(0, latest) catch _ { none })
  check("{name}, forward", forward.rules().size <= first.size and sends(forward, first, last))

  back = timed("{name}, back", limit, () => history.between(latest, 0) catch _ { none })
  check("{name}, back", back.rules().size <= first.size and sends(back, last, first))

  redirects = timed("{name}, forwarding", limit, () => some(history.forwarding()))
  check("{name}, forwarding", tree.versions.all(folders => sends(redirects, folders, last)))

  for published in [0, latest / 2] {
    title = "{name}, publishing {published}"
    favoring = timed(title, limit, () => history.forwarding_favoring(published) catch _ { none })
    check(title, sends(favoring, tree.versions[published], last))

    // If no name has had two holders, there's none to favor.
    if not reuses_names { check(title, favoring == redirects) }
  }

  used = timed("{name}, in use", limit, () => history.in_use(0) catch _ { none })
  check("{name}, in use", first.all(folder => used.has(folder)))

  names = timed("{name}, names", limit, () => some(last.map(folder => history.names(folder))))
  for at, found in names {
    check("{name}, names", found == Set.of(tree.versions.map(folders => folders[at])))
  }
}

// Takes all the folders through each of these places in turn, with a rule for each folder.
fn relocate(places: [List<Text>], count: Size) -> Reorganized {
  versions = places.map(place => List.filled_by(count, n => place + ["p{n}"]))
  var moves = List<Renaming<Text>>()
  for at in 1..versions.size {
    moves.push(Renaming.of(List.filled_by(count, n => {
      Rule { from: versions[at - 1][n], to: versions[at][n] }
    })))
  }

  Reorganized { moves, versions }
}

fn main() {
  // A thousand moves in a tree of this size should never keep a caller waiting over ten seconds.
  follow("a shallow tree", reorganize(deepest_parent: 3), 10s)
  follow("a tree that grows deep", reorganize(deepest_parent: 300), 10s)

  // These would take many minutes if they were quadratic.
  follow("wide moves", relocate([["a"], ["b"], ["c", "d"]], 100_000), 30s)
  deep = List.filled_by(100_000, n => "s{n}")
  follow("deep paths", relocate([deep, deep + deep, ["top"]], 1), 30s, reuses_names: true)
}
