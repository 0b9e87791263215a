// What the scripts in this folder share. This has no `main`, so it isn't run as one.
import renaming { History, Renaming }
import tasks

pub data Wrong { check: Text }
pub data Stopped { check: Text, report: tasks.StopReport }

pub fn check(name: Str, is_right: Bool) {
  if not is_right { fail Wrong { check: name } }
}

// Returns the call's answer, and prints how long it took. Fails if it has none, or if it needs more
// processor time than the limit.
pub fn timed<T: Copy + Owned>(name: Str, limit: Duration, call: concurrent fn() -> T?) -> T {
  (start, limits) = (Clock.monotonic(), tasks.Limits { cpu: :total(limit) })
  answer = tasks.isolated(limits, f: call) catch tasks.StopReport(report) {
    fail Stopped { check: name, report }
  }

  Console.print("{name}: {(Clock.monotonic() - start).ms()} ms")
  answer else fail Wrong { check: name }
}

// Returns the history of these moves, or none if one is refused.
pub fn record(moves: [Renaming<Text>]) -> History<Text>? {
  var history = History<Text>.new()
  for step in moves {
    history.add_move(step) catch _ { return none }
  }

  history
}
