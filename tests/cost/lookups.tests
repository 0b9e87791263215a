// Finding a path's rule, its branch or its origins is cheap, even in a large table or set.
import renaming { Branches, Renaming, Rule }
import tasks
import /tests/model { Draft, Letter, paths_up_to }
import ./helpers { limits, merge_copies, under }

test "places that a large merge doesn't reach are cheap to move and to trace" (draft: Draft) {
  (small, large) = (merge_copies(draft, 1), merge_copies(draft, 3000))
  reached = small.image(Branches.of([[1]]))
  gaps = paths_up_to(3).map(path => under([0], path)).filter(place => not reached.has(place))
  if gaps.is_empty() { return }

  // Another branch is moved into each gap, so that moving the places leaves holes inside holes.
  fill = Renaming.of(List.filled_by(gaps.size, n => Rule { from: [-1, n], to: gaps[n] }))
  places = List.filled_by(3000, n => gaps[n % gaps.size] + [10 + n])
  next = Renaming.of(places.map(from => Rule { from, to: [-2] + from }))
  set = Branches.of(places)
  (once, twice, behind) = tasks.isolated(limits, f: () => {
    filled = large.then(fill)
    moved = filled.then(next)
    (moved, moved.then(next), filled.preimage(set))
  })

  // The other copies only add their own rules.
  expect once.rules() == large.rules().union(small.then(fill).then(next).rules())
  expect twice == once and behind == small.then(fill).preimage(set)
}

// A few letters, which are repeated to make a long path.
type Pattern = List<Letter> where 1 <= it.size <= 4

// Branches that leave one long path, one at each depth.
fn side_branches(spine: [Int]) -> List<List<Int>> {
  List.filled_by(spine.size, depth => spine[..depth] + [-1])
}

test "finding a long path's rule or branch takes one pass, whatever the other prefixes' lengths" (
  pattern: Pattern,
  other: Pattern,
) {
  spine = pattern.map(letter => Int(letter)).repeat(600)[..600].list()
  beside = [-2] + other.map(letter => Int(letter)).repeat(600)[..600]
  roots = side_branches(spine) + List.filled_by(600, depth => beside[..depth + 1].list())
  set = Branches.of(side_branches(spine))
  moves = Renaming.of(List.filled_by(roots.size, n => Rule { from: roots[n], to: [-3, n] }))
  expect tasks.isolated(limits, f: () => {
    List
      .filled_by(1000, n => spine + [n])
      .all(path => { not set.has(path) and moves.apply(path) == path })
  })
}
