// Runs each operation on large inputs, checks the answers, and limits how long it takes. The shapes
// are ones that would take quadratic time if rules, pieces or prefixes were compared in pairs.
import renaming { Branches, Renaming, Rule }
import ./checks { check, timed }

const many = 100_000

// Each check takes a second or two at most, and would take many minutes if it were quadratic.
fn check_in_time(name: Str, is_right: concurrent fn() -> Bool) {
  check(name, timed(name, 30s, () => some(is_right())))
}

fn numbers(count: Int) -> List<Int> {
  require count >= 0

  List.filled_by(count, n => n)
}

fn folder(n: Int) -> List<Text> { ["home", "projects", "p{n}"] }

fn rotation(step: Int) -> Renaming<Text> {
  rules = numbers(many).map(n => Rule { from: folder(n), to: folder((n + step) % many) })
  Renaming.of(rules) catch _ { panic("each folder has one rule") }
}

fn single(from: [Text], to: [Text]) -> Renaming<Text> {
  Renaming.of([Rule { from, to }]) catch _ { panic("one rule can't conflict") }
}

fn undoes(moves: Renaming<Text>) -> Bool {
  back = moves.inverse() catch _ { return false }
  moves.then(back) == Renaming.identity()
}

fn wide_tables() {
  rotate = rotation(1)
  check_in_time("move paths", () => {
    numbers(many).all(n => rotate.apply(folder(n) + ["a"]) == folder((n + 1) % many) + ["a"])
  })

  check_in_time("compose", () => rotate.then(rotate) == rotation(2))
  check_in_time("invert", () => undoes(rotate))
}

fn long_series() {
  series = numbers(many).map(n => single(folder(n), folder(n + 1)))
  check_in_time(
    "collapse a series",
    () => Renaming.chain(series).origins(folder(many)).size == many + 1,
  )
}

// Every folder is merged into one, and each has a different child in the set.
fn large_merge() {
  merge = Renaming.of(numbers(many).map(n => Rule<Text> { from: folder(n), to: ["all"] }))
  before = Branches.of(numbers(many).map(n => folder(n) + ["c{n}"]))
  after = Branches.of(numbers(many).map(n => ["all", "c{n}"].map(segment => copy segment)))
  check_in_time("image of a merge", () => merge.image(before) == after)
  check_in_time("preimage of a merge", () => {
    merge.preimage(Branches.of([["all"]])).included().size == many + 1
  })

  check_in_time("undo a merge", () => {
    back = merge.inverse_within(before) catch _ { return false }
    back.image(after) == before
  })
}

// Every folder is merged into one, apart from its blog. So nothing is behind the merged one's
// posts.
fn merge_with_holes() {
  merged = Renaming.of(numbers(many).map(n => Rule<Text> { from: folder(n), to: ["all"] }))
  merge = merged.then(single(["all", "blog"], ["archive"]))
  posts = numbers(many).map(n => ["all", "blog", "post{n}"].map(segment => copy segment))
  tidy = Renaming.of(posts.map(post => Rule<Text> { from: post, to: ["posts"] + post[2..] }))
  check_in_time("compose past a merge's holes", () => merge.then(tidy) == merge)
  check_in_time("preimage of a merge's holes", () => merge.preimage(Branches.of(posts)).is_empty())
}

fn saving() {
  rotate = rotation(1)
  check_in_time("save and load a table", () => {
    saved = rotate.sorted_rules()
    loaded = Renaming.of(saved) catch _ { return false }
    saved.size == many and saved.is_sorted_by(rule => rule.from[..]) and loaded == rotate
  })

  set = Branches.of(numbers(many).map(folder), numbers(many).map(n => folder(n) + ["tmp"]))
  check_in_time("save and load a set", () => {
    (included, excluded) = (set.included().into_list(), set.excluded().into_list())
    included.size == many and excluded.size == many and Branches.of(included, excluded) == set
  })
}

fn deep_paths() {
  deep = numbers(many).map(n => "s{n}")
  push_down = single(deep, deep + deep)
  check_in_time(
    "deep paths",
    () => undoes(push_down) and push_down.origins(deep + deep + deep).size == 1,
  )
}

fn main() {
  wide_tables()
  long_series()
  large_merge()
  merge_with_holes()
  saving()
  deep_paths()
}
