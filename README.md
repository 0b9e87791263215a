# renaming
Tables that move whole branches of a path space, such as folders, module names or topics. A series of reorganizations collapses into one minimal table, which can be compared, inverted, and asked what's behind a new path.

A path is a list of segments, of any type that can be a Map's key. A rule replaces one leading run of segments by another. The longest rule that matches decides, and a path that no rule matches stays where it is.

Add the package with `stet add DIR local/renaming`, where DIR is this folder.

```stet
import local/renaming { Branches, Renaming, Rule }

fn main() {
  first = Renaming<Text>.of([Rule { from: ["src"], to: ["lib"] }])
  second = Renaming<Text>.of([Rule { from: ["lib", "tests"], to: ["tests"] }])
  both = first.then(second)

  Console.print(both.apply(["src", "tests", "io"]).join("/"))  // tests/io
  Console.print("{both.origins(["tests", "io"]).size}")  // 3, from src/tests, lib/tests and tests

  // Those three meet, so both.inverse() would fail. But what was in src can be taken back.
  back = both.inverse_within(Branches.of([["src"]]))
  Console.print(back.apply(["tests", "io"]).join("/"))  // src/tests/io
}
```
demo/main.stet is a longer example, with a site's redirects.

## Tables
| Call | What it does |
|-|-|
| `Renaming.of(rules)` | Makes a table whose rules take effect together, so `a -> b` with `b -> a` is a swap. Fails with a `Conflict` if a prefix has two targets. |
| `Renaming.identity()` | The table that moves nothing. |
| `t.apply(path)` | Where the path ends up. |
| `t.then(next)`, `Renaming.chain(series)` | One table that acts as two, or a list of them, would in turn. |
| `t.origins(path)` | All the old paths that end up there. |
| `t.rules()`, `t.sorted_rules()` | The fewest rules that act as `t` does, as a Set, or as a List if segments have an order. |
| `t == other`, `t.disagreement(other)` | Whether they act alike, and a path on which they don't. |
| `t.inverse()` | A table that takes every path back. Fails with a `Collision`, which has two paths that meet. |
| `t.inverse_within(used)` | The same, for just the paths in a set of branches. |
| `t.image(set)`, `t.preimage(set)` | Where a set's paths end up, and which paths end up in it. |

**A plain move is also a merge.** After `src -> lib`, the path `lib/x` may have been `src/x` or `lib/x`, so `inverse` refuses. If `lib` wasn't in use, say so with `t.inverse_within(Branches.of([["lib"]]).complement())`.

To save a table, keep its `sorted_rules()`, and load them with `Renaming.of`.

An inverse undoes its table. The table undoes the inverse too, unless it leaves a place that nothing reaches, as `docs -> docs/v1` does.

## Sets of branches
A branch is a path and all that's below it. A table can move part of a branch, so a set's branches can have holes, and those can have branches.

| Call | What it does |
|-|-|
| `Branches.of(included, excluded)` | Makes a set, in which the longest matching prefix decides. `excluded` is optional, and wins a tie. |
| `Branches.nothing()`, `Branches.everything()` | The empty set, and the whole space. |
| `s.has(path)`, `s.is_empty()`, `s == other` | Asks about its paths. |
| `s.included()`, `s.excluded()` | The roots of its branches, and of its holes. |
| `s.union(other)`, `s.intersection(other)`, `s.difference(other)`, `s.complement()` | Makes another set. |

## Size and speed
Moving a path takes at most one hash lookup for each of its prefixes. Composing or inverting tables of 100,000 rules takes about a quarter of a second, and collapsing 100,000 moves takes a second or two (test/large.stet). Each call of `origins` tries every branch that was merged above the path, even if none of them reaches it. To ask about many paths, use `preimage`, which shares that work.

Every merge leaves two old names for what's below it, so a minimal table can be exponentially larger than its series. Ten rounds of lifting `a` and `b` into the root need 2,046 rules. The package sets no limit, so bound a series that comes from a stranger.

If a series has a small result, `chain` doesn't build such a table on the way. Some steps would need one on their own, as a long rollback does, so it adds those a few at a time to the table so far. That rebuilds the table each time, so rolling back 1,000 nested moves beside 100,000 other rules takes about ten seconds.

## What's proved
**Tables**
- A table sends each path where the longest of its given rules says, and leaves the others alone. Rules are refused exactly when a prefix has two targets. The `Conflict` then holds the earliest rule that contradicts one before it, and that one's target.
- A composed table, or a collapsed series, sends every path exactly where its parts would in turn.
- Tables are equal exactly when they act alike, and then they have the same rules. Any rules that act alike have to include all of those. A disagreement is found whenever there is one, and it's real.
- `sorted_rules` has each of the table's rules once, in order of `from`, and no other. Two tables give the same list exactly when they're equal.
- `Renaming.of` never refuses what `rules` or `sorted_rules` gave, and makes an equal table from it.
- `origins` gives every path that ends up there, and no other.
- An inverse takes every path back, or every path of `used`. Otherwise it's refused, with two different such paths that do end up in the same place.
- A table undoes its `inverse` at exactly the places that some path reaches. So `t.then(t.inverse())` is the identity, and `t.inverse().then(t)` is too exactly when every place is reached. A table undoes `inverse_within(used)` wherever a path of `used` arrives, and nothing is claimed of other places.

**Sets**
- `Branches.of` makes the set of the paths that are in an included branch, and in no hole that's as deep or deeper. `nothing` has no path, and `everything` has them all. `has` and `is_empty` answer truly.
- `included` gives exactly the paths that are in the set and have no parent in it, and `excluded` those that are out while their parent is in. `Branches.of` makes an equal set from those, and any lists that make that set have to include them all.
- An image, a preimage, a union, an intersection, a difference and a complement have exactly the paths that they should. Sets are equal exactly when they have the same paths.

**Every call** in the two lists of calls above comes to an end, and none of the package's own indexes or slices can be out of range.

### Where the proofs stop
- They're checked for segments that are Int, Text, or a record of a Text and an Int (proved.stet). Bool and variant segments are only tested. For another type, a claim on your own function that calls the package is proved for that type.
- They're about calls that return, so they don't rule out running out of memory, and they say nothing about speed. They assume the claims of Stet's standard library.
- Saving and loading are proved for the lists themselves. Writing those to a file, and reading them back, is up to you.
- Two things are checked at run time: that `image`'s count at a place doesn't overflow as it goes up or down by one, and that `chain`, which recurses about 50 levels deep at most, has enough stack.
- The failures' messages are only tested, and so is what "Size and speed" says of growth. The tests limit time and memory loosely, to catch work that grows much faster than the answer. The times in that section are only measured.

The tests also compare the operations with a slow model, on generated tables and sets, and try some on every small one.
