// Runs each operation on large inputs, checks the answers, and prints how long it took. The shapes
// are ones that would take quadratic time if rules, pieces or prefixes were compared in pairs.
import renaming { Branches, Renaming, Rule }

const many = 100_000

data Wrong { check: Text }

fn timed(name: Str, check: fn() -> Bool) {
  start = Clock.monotonic()
  if not check() { fail Wrong { check: name } }
  Console.print("{name}: {(Clock.monotonic() - start).ms()} ms")
}

fn numbers(count: Int) -> List<Int> {
  require count >= 0

  List.filled_by(count, n => n)
}

fn folder(n: Int) -> List<Text> { ["home", "projects", "p{n}"] }

fn rotation(step: Int) -> Renaming<Text> {
  rules = numbers(many).map(n => Rule { from: folder(n), to: folder((n + step) % many) })
  Renaming.of(rules) catch _ { panic("each folder has one rule") }
}

fn single(from: [Text], to: [Text]) -> Renaming<Text> {
  Renaming.of([Rule { from, to }]) catch _ { panic("one rule can't conflict") }
}

fn undoes(moves: Renaming<Text>) -> Bool {
  back = moves.inverse() catch _ { return false }
  moves.then(back) == Renaming.identity()
}

fn wide_tables() {
  rotate = rotation(1)
  timed("move paths", () => {
    numbers(many).all(n => rotate.apply(folder(n) + ["a"]) == folder((n + 1) % many) + ["a"])
  })

  timed("compose", () => rotate.then(rotate) == rotation(2))
  timed("invert", () => undoes(rotate))
}

fn long_series() {
  series = numbers(many).map(n => single(folder(n), folder(n + 1)))
  timed("collapse a series", () => Renaming.chain(series).origins(folder(many)).size == many + 1)
}

// Every folder is merged into one, and each has a different child in the set.
fn large_merge() {
  merge = Renaming.of(numbers(many).map(n => Rule<Text> { from: folder(n), to: ["all"] }))
  before = Branches.of(numbers(many).map(n => folder(n) + ["c{n}"]))
  after = Branches.of(numbers(many).map(n => ["all", "c{n}"].map(segment => copy segment)))
  timed("image of a merge", () => merge.image(before) == after)
  timed("preimage of a merge", () => {
    merge.preimage(Branches.of([["all"]])).included().size == many + 1
  })

  timed("undo a merge", () => {
    back = merge.inverse_within(before) catch _ { return false }
    back.image(after) == before
  })
}

fn saving() {
  rotate = rotation(1)
  timed("save and load a table", () => {
    saved = rotate.sorted_rules()
    loaded = Renaming.of(saved) catch _ { return false }
    saved.size == many and saved.is_sorted_by(rule => rule.from[..]) and loaded == rotate
  })

  set = Branches.of(numbers(many).map(folder), numbers(many).map(n => folder(n) + ["tmp"]))
  timed("save and load a set", () => {
    (included, excluded) = (set.included().into_list(), set.excluded().into_list())
    included.size == many and excluded.size == many and Branches.of(included, excluded) == set
  })
}

fn deep_paths() {
  deep = numbers(many).map(n => "s{n}")
  push_down = single(deep, deep + deep)
  timed("deep paths", () => undoes(push_down) and push_down.origins(deep + deep + deep).size == 1)
}

fn main() {
  wide_tables()
  long_series()
  large_merge()
  saving()
  deep_paths()
}
