// Collapses a series of tables into one.
//
// Adding one table at a time would rebuild all the earlier rules at each step, so it's faster to
// collapse each half first. But a later half doesn't know which places the earlier one has emptied,
// and can need exponentially many rules for paths that never arrive. So halves are only collapsed
// on their own while they stay small.
//
// A large merge multiplies the rules of whatever follows it, even if the next step undoes them. So
// a table that would add many rules is held back, until the steps after it have had their turn.
//
// The work goes into `held`, a list of tables that act in turn as the steps so far do. The first
// has all that's settled, and the others are waiting.
// 1. `hold_series` asks `try_collapse` for one table for a run of steps. If that gives up, it does
//    each half of the run in turn.
// 2. `hold_table` adds that table to `held`, and joins it to those before it while that's cheap.
// 3. `join_all` joins whatever is left, at any cost.
//
// There are two budgets, both counted in rules. They decide the order of the work, and never where
// a path goes.
// - `spare` is for one try at a run: how many more rules its joins may make than they were given.
// - `room` is for the whole series: how large a join in `held` may grow, and how many rules may be
//   waiting.

part of renaming

// `room` has this much for each of the series' rules. Even without a large merge, a rule often
// becomes two, since a path in a folder that was moved earlier has two old names. With less room,
// such joins would be put off. With more, a join that's given up would waste more.
const room_per_rule = 2

// Collapses a series of tables, oldest first, into one. An empty series moves nothing.
pub fn Renaming.chain(series: [Renaming<S>]) -> Renaming<S> {
  claim every path: AnyPath<S> {
    result.moved(path.segments) == moved_in_turn(series, path.segments)
  }

  claim terminates

  var held = List<Renaming<S>>()
  room = room_per_rule * total_of_rules(series, step => step.rule_count())
  hold_series(edit held, series, room)
  join_all(held)
}

// Adds the series to the end of `held`, in as few tables as stay small.
fn hold_series<S: Key + Copy + Owned>(
  edit held: List<Renaming<S>>,
  series: [Renaming<S>],
  room: Int,
) {
  claim every path: AnyPath<S> {
    moved_in_turn(held, path.segments)
      == moved_in_turn(series, moved_in_turn(old held, path.segments))
  }

  claim terminates

  // With this much to spare, a try that fails costs about as much as the work that's needed anyway.
  var spare: Size = (held.last()?.rule_count() else 0) + series.size
  if try_collapse(series, edit spare) is some(rest) {
    hold_table(edit held, rest, room)
    return
  }

  // Going through one half and then the other is the same as going through the whole series.
  middle = series.size / 2
  proof halves_move_in_turn(series, middle)

  // allow(deep-input): each call halves the series, so it goes at most 48 levels deep.
  hold_series(edit held, series[..middle], room)
  hold_series(edit held, series[middle..], room)
}

// Adds one table, and joins it to those before it for as long as that's cheap. If too many rules
// are then waiting, it settles them all.
fn hold_table<S: Key + Copy + Owned>(
  edit held: List<Renaming<S>>,
  take next: Renaming<S>,
  room: Int,
) {
  claim every path: AnyPath<S> {
    moved_in_turn(held, path.segments) == (old next).moved(moved_in_turn(old held, path.segments))
  }

  var joined = next
  while held.last() is some(last) {
    decreases held.size

    // A join that makes no more rules than it's given is always worth doing.
    given = last.rule_count() + joined.rule_count()
    joined = last.try_then(joined, max(given, room)) else break
    _ = held.pop()
  }

  held.push(joined)
  if total_of_rules(held[1..], waiting => waiting.rule_count()) > room { held = [join_all(held)] }
}

// Joins the tables from the front, so that no rule is made for a path that never arrives.
fn join_all<S: Key + Copy + Owned>(take held: List<Renaming<S>>) -> Renaming<S> {
  claim every path: AnyPath<S> {
    result.moved(path.segments) == moved_in_turn(old held, path.segments)
  }

  var whole = Renaming<S>.identity()
  for at, next in take held {
    whole = if at == 0 { next } else { whole.then(next) }
  }

  whole
}

// Collapses a series by halves. Where two tables make more rules than they had between them, the
// extra ones come out of `spare`, and this gives up if that runs out.
fn try_collapse<S: Key + Copy + Owned>(series: [Renaming<S>], edit spare: Size) -> Renaming<S>? {
  claim if series.size <= 1 { result is not none }
  claim if result is some(whole) {
    every path: AnyPath<S> {
      whole.moved(path.segments) == moved_in_turn(series, path.segments)
    }
  }

  claim terminates

  if series.is_empty() { return Renaming.identity() }
  if series.size == 1 { return series[0] }

  middle = series.size / 2
  proof halves_move_in_turn(series, middle)

  // allow(deep-input): each call halves the series, so it goes at most 48 levels deep.
  first = try try_collapse(series[..middle], edit spare)
  next = try try_collapse(series[middle..], edit spare)
  given = first.rule_count() + next.rule_count()
  both = try first.try_then(next, given + spare)
  spare = try Size.of(spare - max(both.rule_count() - given, 0))
  both
}
