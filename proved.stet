// The laws that take several calls. Each function makes the calls as a user would, and is only here
// for its proof. This file has no `pub module` line, so users can't import it.

import ./branches
import ./prefix_map { AnyPath }
import ./renaming { Branches, History, Renaming, Rule }

// A set can be saved by `included` and `excluded`, and loaded by `Branches.of`.
pub fn reload_set<S: Key + Copy + Owned>(set: Branches<S>) -> Branches<S> {
  claim result == set

  included = set.included().into_list()
  excluded = set.excluded().into_list()
  proof branches.roots_describe_set(set, included, excluded)
  Branches.of(included, excluded)
}

// A table's own rules are never refused, and make the same table again.
pub fn reload_table<S: Key + Copy + Owned>(moves: Renaming<S>) -> Renaming<S> {
  claim succeeds and result == moves

  saved = moves.rules().into_list()
  loaded = Renaming.of(saved)
  proof renaming.rules_describe_table(moves, saved, loaded)
  loaded
}

pub fn reload_sorted_table<S: Key + Copy + Owned + Ordered>(moves: Renaming<S>) -> Renaming<S> {
  claim succeeds and result == moves

  saved = moves.sorted_rules()
  loaded = Renaming.of(saved)
  proof renaming.rules_describe_table(moves, saved, loaded)
  loaded
}

// Two tables save the same list exactly when they act alike, so saved tables can be compared.
pub fn save_alike<S: Key + Copy + Owned + Ordered>(one: Renaming<S>, other: Renaming<S>) -> Bool {
  claim result == (one == other)

  (first, second) = (one.sorted_rules(), other.sorted_rules())
  prove if first == second { one == other } by { renaming.rules_describe_table(other, second, one) }
  prove if one == other { first == second } by {
    same_members_sorted(first, second, (a, b) => a.from < b.from)
  }

  first == second
}

// A table followed by its inverse is the table that moves nothing.
pub fn undoes_table<S: Key + Copy + Owned>(moves: Renaming<S>) -> Bool {
  claim if succeeds { result }

  moves.then(moves.inverse()) == Renaming.identity()
}

// So is the inverse followed by the table, exactly when the table leaves no place unreached.
pub fn undoes_inverse<S: Key + Copy + Owned>(moves: Renaming<S>) -> Bool {
  claim if succeeds {
    result == every end: AnyPath<S> { moves.has_origin(end.segments) }
  }

  moves.inverse().then(moves) == Renaming.identity()
}

// Publishing the latest version gives the same table as naming none.
pub fn publish_latest<S: Key + Copy + Owned>(history: History<S>) -> Bool {
  claim succeeds and result

  (favoring, plain) = (history.forwarding_favoring(history.version()), history.forwarding())
  proof renaming.latest_forwarding_is_unique(history, favoring, plain)
  favoring == plain
}

// Generic code is only proved for the types that it's called with. So this makes every call that a
// user can, and a new one belongs here too.
fn call_everything<S: Key + Copy + Owned + Ordered>(rules: [Rule<S>], roots: [List<S>], path: [S]) {
  claim terminates

  set = Branches.of(roots).union(Branches.nothing()).intersection(Branches.everything())
  _ = (set.has(path), set.is_empty(), set.difference(set) == set.complement(), reload_set(set))

  moves = Renaming.chain([Renaming.of(rules), Renaming.identity()])
  _ = (moves.apply(path), moves.origins(path), moves.disagreement(moves.then(moves)))
  _ = (moves.image(set), moves.preimage(set), moves.inverse_within(set))
  _ = (reload_table(moves), reload_sorted_table(moves), save_alike(moves, moves))
  _ = (undoes_table(moves), undoes_inverse(moves))

  var history = History<S>.new()
  history.add_merge(moves)
  history.add_move(moves)
  _ = (history.forwarding(), history.forwarding_favoring(rules.size), publish_latest(history))
  _ = (
    history.in_use(history.version()),
    history.names(path),
    history.between(path.size, roots.size),
  )
}

pub fn with_int_segments(rules: [Rule<Int>], roots: [List<Int>], path: [Int]) {
  call_everything(rules, roots, path)
}

pub fn with_text_segments(rules: [Rule<Text>], roots: [List<Text>], path: [Text]) {
  call_everything(rules, roots, path)
}

// A user's own segment type may be a record, which is compared and ordered field by field.
pub data Part { name: Text, number: Int }

Part is Ordered

pub fn with_record_segments(rules: [Rule<Part>], roots: [List<Part>], path: [Part]) {
  call_everything(rules, roots, path)
}
