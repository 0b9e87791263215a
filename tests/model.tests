// What the other tests share: a slow model that follows SPEC.md's words, and small inputs.
import renaming { Branches, Conflict, Renaming, Rule }

// With so few segments, generated rules often overlap. A variant has no order, so this also shows
// that the package doesn't need one.
pub type Letter = a | b | c
pub type Short = List<Letter> where it.size <= 3
pub type Draft = List<(Short, Short)> where it.size <= 6

// Keeps the first of a draft's rules for each prefix, so that they don't conflict.
pub fn rules_of(draft: Draft) -> List<Rule<Letter>> {
  var rules = List<Rule<Letter>>()
  for (from, to) in draft {
    if not rules.any(rule => rule.from == from) { rules.push(Rule { from, to }) }
  }

  rules
}

// Generated rules nearly always collide, so tables to invert are built from steps that can't.
pub type SafeStep = swap(Short, Short) | push_down(Short, Letter)
pub type SafeSteps = List<SafeStep> where it.size <= 8

pub fn rules_for(step: SafeStep) -> List<Rule<Letter>> {
  match step {
    :swap(one, other) if one.starts_with(other) or other.starts_with(one) => []
    :swap(one, other) => [Rule { from: one, to: other }, Rule { from: other, to: one }]
    :push_down(from, letter) => [Rule { from, to: from + [letter] }]
  }
}

// Compares each rule with all those before it.
pub fn first_conflict(rules: [Rule<Letter>]) -> Conflict<Letter>? {
  for at, later in rules {
    for earlier in rules[..at] {
      if earlier.from == later.from and earlier.to != later.to {
        return Conflict { from: later.from, first: earlier.to, second: later.to }
      }
    }
  }

  none
}

// Where the rules send a path.
pub fn moved(rules: [Rule<Letter>], path: [Letter]) -> List<Letter> {
  matching = rules.filter(rule => path.starts_with(rule.from))
  longest = matching.max_by(rule => rule.from.size) else return copy path
  longest.to + path[longest.from.size..]
}

pub fn paths_up_to(size: Int, letters: [Letter] = Letter.all) -> List<List<Letter>> {
  var found: List<List<Letter>> = [[]]
  if size == 0 { return found }
  for rest in paths_up_to(size - 1, letters) {
    for letter in letters { found.push([letter] + rest) }
  }

  found
}

// Reads "a/b" as a path. The root is "".
pub fn path(text: Str) -> List<Text> {
  if text.is_empty() { [] } else { text.split('/').map(segment => copy segment) }
}

pub fn rule(from: Str, to: Str) -> Rule<Text> { Rule { from: path(from), to: path(to) } }

pub fn table_of(moves: [(Str, Str)]) -> Renaming<Text> {
  Renaming.of(moves.map(((from, to)) => rule(from, to)))
}

// Every list of at most two rules, over the paths of at most two segments from two letters.
pub fn small_rule_lists() -> List<List<Rule<Letter>>> {
  prefixes = paths_up_to(2, [:a, :b])
  singles = prefixes.flat_map(from => prefixes.map(to => Rule { from, to }))
  var lists: List<List<Rule<Letter>>> = [[]]
  for at, first in singles {
    lists.push([first])
    for second in singles[..at] {
      if second.from != first.from { lists.push([first, second]) }
    }
  }

  lists
}

pub fn paths(texts: [Str]) -> Set<List<Text>> { Set.of(texts.map(path)) }

pub fn branches_of(included: [Str], excluded: [Str] = []) -> Branches<Text> {
  Branches.of(included.map(path), excluded.map(path))
}

pub data Selection { included: List<Short>, excluded: List<Short> }
  where included.size <= 5 and excluded.size <= 5

// A path is selected if it's in some included branch, and in no hole that's as deep or deeper.
pub fn Selection.has(self, path: [Letter]) -> Bool {
  @included.any(root => {
    path.starts_with(root)
      and not @excluded.any(hole => path.starts_with(hole) and hole.size >= root.size)
  })
}

pub fn Selection.branches(self) -> Branches<Letter> {
  Branches.of(@included.map(root => root.list()), @excluded.map(root => root.list()))
}

// Every way to include, exclude, do both or do neither with five roots, four of which are nested.
pub fn small_selections() -> List<Selection> {
  roots: List<Short> = [[], [:a], [:a, :a], [:a, :a, :b], [:b]]
  var subsets: List<List<Short>> = [[]]
  for root in roots { subsets.append(subsets.map(subset => subset + [root])) }
  subsets.flat_map(included => subsets.map(excluded => Selection { included, excluded }))
}
