# renaming
Folders, module names and topic trees get reorganized again and again, and each time leaves more forwarding rules behind. This Stet package takes those reorganizations and works out one small table that sends every old path straight to its new place. It can also compare tables, undo them, and find the old paths behind a new one.

A *path* is a list of segments, of any type that can be a Map's key. A *rule* such as `wiki -> docs` replaces one leading run of segments by another, so it moves a whole *branch*, which is a path and all that's below it. A *table* is a set of rules. The longest rule that matches a path decides where it goes, and a path that no rule matches stays where it is.

## A history, or plain tables?
**Use a history (`History`) when one real tree has changed over time,** and you want its redirects, or to go back to an earlier version. A history keeps track of which names were free and which were given up. So it never redirects a path that's in use now, it makes no rules for paths that can't have existed, and it can undo its moves.

**Use plain tables (`Renaming`) when you just have rules,** and want to apply, combine, compare or invert them. A plain table assumes that every path may exist. So if `docs` is moved away and later used again, a collapsed series of tables still moves `docs`, which would be wrong for a redirect.

Each step of a history is a plain table, and so is each table that it gives you.

## From reorganizations to redirects
Add the package to your project with `stet add DIR local/renaming`, where DIR is this folder. Then record each reorganization in order. Use `add_move` if its target was free, and `add_merge` if something may already have been there.

```stet
import local/renaming { History, Renaming, Rule }

fn path(text: Str) -> List<Text> { text.split('/').map(segment => copy segment) }

fn step(from: Str, to: Str) -> Renaming<Text> {
  Renaming.of([Rule { from: path(from), to: path(to) }])
}

fn main() {
  var history = History<Text>.new()
  history.add_move(step("wiki", "docs"))
  history.add_move(step("docs/api", "reference"))
  history.add_merge(step("news", "blog"))  // There was already a blog.

  redirects = history.forwarding()
  for rule in redirects.sorted_rules() {
    Console.print("/{rule.from.join("/")} -> /{rule.to.join("/")}")
  }

  Console.print("/wiki/api/list is now /{redirects.apply(path("wiki/api/list")).join("/")}")
}
```
It prints:
```text
/docs/api -> /reference
/news -> /blog
/wiki -> /docs
/wiki/api -> /reference
/wiki/api/list is now /reference/list
```
Each old link takes one hop, however often its page has moved. If you give the rules to a web server, it has to use the longest prefix that matches, by whole segments. A table can have a rule such as `docs/v1 -> docs/v1`, which holds a branch in place under a shorter rule, and means that those paths aren't redirected.

This example is demo/redirects.stet. Read the next section before you publish a site's redirects.

## Limits that can break links
- **A history doesn't know which paths really exist.** It counts a path as "in use" if it *could* exist, given the steps. So when a name is used again, old links below it aren't redirected, even if the new holder has no such path. After the moves `docs/api -> api`, `docs -> archive` and `wiki -> docs`, the only redirect is `wiki -> docs`. Links to `docs/api` break, because the wiki could have had an `api`. Publishing version 0 with `forwarding_favoring(0)` doesn't change that. `between(0, 3)` does say where the old paths went.
- **A folder that's lifted into its parent gets no redirect.** After `docs/v1 -> docs`, the path `docs/v1` is still in use, since there could have been a `docs/v1/v1`. To get redirects, move its children by name, as in one move with `docs/v1/api -> docs/api` and `docs/v1/faq -> docs/faq`.
- **No step says that a vacated name was made anew.** After the move `current -> v1`, the history can't be told that someone made a new `current`. `forwarding` goes on sending it to `v1`, which hides it. The move `current -> v2` is refused with `UnusedBranch`. As a merge it's accepted, but it moves nothing, and adds no redirect.
- **The table that undoes a move can be refused as a move.** After one move with `docs -> archive` and `docs/api -> docs/api`, `between(1, 0)` is `archive -> docs`. `add_move` refuses that with `TargetTaken`, because it would rule out `docs/api`, which step 1 moved by name. `add_merge` accepts it, and it does undo the move.
- **An implied rule doesn't count as moving a path by name.** A table only keeps the rules that it needs, so `a/x -> b/x` beside `a -> b` is dropped, and doesn't protect `a/x`. The move `c -> b/x` is then accepted, and `a/x` is taken never to have existed. Its old links lead to what was `c`.

A few inputs also take a lot of time or memory, and "Size and speed" below lists them.

## Tables
This example joins two tables, and asks the result some questions.

```stet
import local/renaming { Branches, Renaming, Rule }

fn main() {
  first = Renaming<Text>.of([Rule { from: ["src"], to: ["lib"] }])
  second = Renaming<Text>.of([Rule { from: ["lib", "tests"], to: ["tests"] }])
  both = first.then(second)

  Console.print(both.apply(["src", "tests", "io"]).join("/"))  // tests/io
  Console.print("{both.origins(["tests", "io"]).size}")  // 3, from src/tests, lib/tests and tests

  // Those three meet, so both.inverse() would fail. But what was in src can be taken back.
  back = both.inverse_within(Branches.of([["src"]]))
  Console.print(back.apply(["tests", "io"]).join("/"))  // src/tests/io
}
```
demo/main.stet is a longer example with plain tables.

| Call | What it does |
|-|-|
| `Renaming.of(rules)` | Makes a table whose rules take effect together, so `a -> b` with `b -> a` is a swap. Fails with a `Conflict` if a prefix has two targets. |
| `Renaming.identity()` | The table that moves nothing. |
| `t.apply(path)` | Where the path ends up. |
| `t.then(next)`, `Renaming.chain(series)` | One table that acts as two, or a list of them, would in turn. |
| `t.origins(path)` | All the old paths that end up there. |
| `t.rules()`, `t.sorted_rules()` | The fewest rules that act as `t` does, as a Set, or as a List if segments have an order. |
| `t == other`, `t.disagreement(other)` | Whether they act alike, and a path on which they don't. |
| `t.inverse()` | A table that takes every path back. Fails with a `Collision`, which has two paths that meet. |
| `t.inverse_within(used)` | The same, for just the paths in a set of branches. |
| `t.image(set)`, `t.preimage(set)` | Where a set's paths end up, and which paths end up in it. |

**A plain move is also a merge.** After `src -> lib`, the path `lib/x` may have been `src/x` or `lib/x`, so `inverse` refuses. If `lib` wasn't in use, say so with `t.inverse_within(Branches.of([["lib"]]).complement())`. A history keeps track of that for you.

To save a table, keep its `sorted_rules()`, and load them with `Renaming.of`.

An inverse undoes its table. The table undoes the inverse too, unless it leaves a place that nothing reaches, as `docs -> docs/v1` does.

## Sets of branches
A `Branches` is a set of paths that's made of whole branches. A table can move part of a branch, so a set's branches can have holes, and those can have branches.

| Call | What it does |
|-|-|
| `Branches.of(included, excluded)` | Makes a set, in which the longest matching prefix decides. `excluded` is optional, and wins a tie. |
| `Branches.nothing()`, `Branches.everything()` | The empty set, and the whole space. |
| `s.has(path)`, `s.is_empty()`, `s == other` | Asks about its paths. |
| `s.included()`, `s.excluded()` | The roots of its branches, and of its holes. |
| `s.union(other)`, `s.intersection(other)`, `s.difference(other)`, `s.complement()` | Makes another set. |

## Histories
A history starts at version 0, with every path in use. Each table that's added is a step, and step 1 makes version 1. A path is in use at the next version if one in use ends up there. Whatever is at a path is that name's *holder*.

```stet
import local/renaming { History, Renaming, Rule }

fn main() {
  var history = History<Text>.new()
  history.add_move(Renaming.of([Rule { from: ["src"], to: ["lib"] }]))
  history.add_move(Renaming.of([Rule { from: ["lib", "tests"], to: ["tests"] }]))

  Console.print(history.between(2, 0).apply(["tests", "io"]).join("/"))  // src/tests/io
  Console.print(history.forwarding().apply(["lib", "tests", "io"]).join("/"))  // tests/io
  Console.print("{history.in_use(0).has(["tests"])}")  // false, since step 2 found it free
}
```

| Call | What it does |
|-|-|
| `History.new()`, `h.version()` | Makes an empty history, and gives the latest version. |
| `h.add_merge(t)` | Adds a step that just carries paths along. It's never refused. |
| `h.add_move(t)` | Adds a step which also says that each rule's target branch was free. |
| `h.in_use(version)` | The set of paths in use at a version. |
| `h.between(from, to)` | The table from one version to another, forward or backward. Going back fails with a `Meeting` if two paths in use meet on the way. That has their names at the earlier version, and the step at which they first meet. |
| `h.forwarding()` | The table for redirects. It sends each name that's in use at any version to where its latest holder is now. |
| `h.forwarding_favoring(published)` | The same, but a former name that was in use at the published version goes to where its holder at that version is now. |
| `h.names(path)` | All the names that a present path has had, with its own. The Set is empty if the path isn't in use. |

A version that doesn't exist fails with `NoSuchVersion`. The tables are ordinary ones, with no rules for paths that they don't have to send. Those follow their parents.

**A published version keeps its links.** After `docs -> manual`, `drafts -> docs` and `docs -> blog`, `forwarding()` sends `docs` to `blog`, since the drafts held that name last. `forwarding_favoring(0)` sends it to `manual`, and still forwards the names that came later. But neither table ever moves a path that's in use now. Before that third move, both leave `docs` alone, and only `between(0, 2)` says where the old one went.

**A move changes the past.** It rules out any path that would end up in a target's branch, except one carried by the rule with the longest target there. That path never existed, so whatever led to it goes out of use at the earlier versions too.

A move is refused, and changes nothing, for the first of these that applies to its table's minimal rules:
1. `SharedTarget`: two rules have the same target. It has both prefixes.
2. `UnusedBranch`: a rule's branch has no path in use. It has the prefix.
3. `TargetTaken`: it would rule out something that an earlier step moved by name, which is a path that was in use and was exactly a rule's prefix. It has the present path, and that step's number.

## Size and speed
These times and sizes were measured with Text segments, on one machine. A slow or busy one can take twice as long, or more. The package sets no limit, so bound a series or a history that comes from a stranger.

**Tables.** Moving a path takes at most one hash lookup for each of its prefixes, after one pass over it. Composing or inverting tables of 100,000 rules takes about a quarter of a second, and collapsing 100,000 moves takes about a second (test/large.stet). Each call of `origins` tries every branch that was merged above the path, even if none of them reaches it. To ask about many paths, use `preimage`, which shares that work.

Every merge leaves two old names for what's below it, so a minimal table can be exponentially larger than its series. Ten rounds of lifting `a` and `b` into the root need 2,046 rules. If a series has a small result, `chain` doesn't build such a table on the way. Nor does it multiply a large merge by steps that are then undone, so long as the steps after the merge stay small when they're collapsed by themselves.

**Histories.** A history of 1,000 moves in a shallow tree of 300 folders takes under a quarter of a second to record, and so does each of its longest tables. If the moves nest the folders 300 to 500 deep, that's 2 to 5 seconds (slow/deep_nesting.stet), and the forwarding table can take 1.3 GB. Favoring a version goes through the history twice, so it takes up to about twice as long as `forwarding`. Each step looks through all that the history knows, so ten times the moves take a hundred times as long or more. Nothing is kept between calls.

Without merges, no call takes exponential time or memory. With them, a table, a set or a path's names can double with each step, but these stay cheap:
- Recording never doubles, and nor does going back, whether or not it's refused.
- In a table between two versions, only the steps between them can double anything. The others are just passed over, at about the cost of recording them.
- In a forwarding table, the steps inside a branch can only double anything if a former name is in that branch or leads into it. Finding that out can make the table take about three times as long.

**Some small answers are still costly.** The forwarding table keeps every name that each step vacates until it's done, even those that need no rule. So it takes time and memory for each step, times the rules and holes in what that step moves, times their depth. These are the costly cases that we know of:

| Input | Answer | Time | Memory |
|-|-|-|-|
| Rename 10,000 pages in one move, and then their folder 1,000 times. | `forwarding` has 11,000 rules. Recording and the other tables take 3 to 10 s each. | 12 s | 2.2 GB |
| In 1,000 moves, nest 100 folders with a vacated name between each two, and keep renaming the top one. | `forwarding` has 10,801 rules, and favoring version 0 has 1,000. | 8 to 10 s | 2.3 GB |
| Nest 500 releases with 1,000 merges, and not moves. | Going back has 501 rules. Recording and the other tables take 3 to 6 s each. | 18 s | 1 GB |
| Merge 2,000 folders into one, and then move 2,000 others to new names inside it. The cost is the product of the two. | `forwarding` has 4,000 rules. | 6 s | 1.6 GB |
| Roll back 1,000 nested moves, beside 100,000 other rules. `chain` adds them a few at a time, and rebuilds the table each time. | 100,000 rules | 22 s | 0.3 GB |
| Merge 5,000 folders, move 5,000 names inside the result, undo that, and repeat it all 50 times. | `chain` has 5,001 rules. | 12 s | 0.8 GB |

Where the list above doesn't rule out doubling, a small answer has no limit on its time or memory. For example, `in_use` builds the set of every version on its way back from the present.

## What's proved, and what's only tested
Stet's prover checks each of these statements for every input, and not just for the ones that a test tries. The last part says where the proofs stop.

**Tables**
- A table sends each path where the longest of its given rules says, and leaves the others alone. Rules are refused exactly when a prefix has two targets. The `Conflict` then holds the earliest rule that contradicts one before it, and that one's target.
- A composed table, or a collapsed series, sends every path exactly where its parts would in turn.
- Tables are equal exactly when they act alike, and then they have the same rules. None of those rules could be left out. If two tables differ, `disagreement` gives a path that they send to different places.
- `sorted_rules` has each of the table's rules once, in order of `from`, and no other. Two tables give the same list exactly when they're equal.
- `Renaming.of` never refuses what `rules` or `sorted_rules` gave, and makes an equal table from it.
- `origins` gives every path that ends up there, and no other.
- `inverse` takes every path back, and `inverse_within(used)` takes back every path of `used`. They're refused only if two of those paths end up in the same place, and the failure has two that do.
- `t.then(t.inverse())` moves nothing. In the other order, a path comes back exactly when `t` sends some path to it. With `inverse_within(used)`, it comes back if `t` sends a path of `used` to it, and nothing is claimed of the rest.

**Sets**
- `Branches.of` makes the set of the paths that are in an included branch, and in no hole that's as deep or deeper. `nothing` has no path, and `everything` has them all. `has` and `is_empty` answer truly.
- `included` gives exactly the paths that are in the set and have no parent in it, and `excluded` those that are out while their parent is in. `Branches.of` makes an equal set from those, and any lists that make that set have to include them all.
- An image, a preimage, a union, an intersection, a difference and a complement have exactly the paths that they should. Sets are equal exactly when they have the same paths.

**Histories**

These rules are about the paths "in use", and not about those that really exist. "Limits that can break links" says where that matters.

- A step is added as it was given, and a refused move changes nothing. A move is refused exactly when one of the three reasons applies, for the first that does, and with a true example. Nothing that was moved by name is ever ruled out. Only a step's minimal rules count for that.
- `in_use` has exactly the paths that come from a path of version 0 which no step rules out. It, `between` and `forwarding_favoring` fail with `NoSuchVersion` exactly when a version doesn't exist.
- Forward, `between` sends each path in use exactly where the steps take it. Backward, it takes each one back, or else it's refused with two paths in use that do first meet at that step. Either way, a path in use goes to one that's in use.
- A history without merges can always be undone, and no table between its versions has more rules than all its steps together.
- `forwarding` sends each name to where its latest holder is now. It never moves a path that's in use now, and takes every former name to such a path in one hop.
- `forwarding_favoring` is never refused for a version that exists, and never moves a path that's in use now either. It sends any other name that's in use at the published version to where its holder then is now, and the rest to where their latest holders are. So every name that was ever in use leads in one hop to one of its own holders. Publishing the latest version gives the same table as `forwarding`.
- A history's table has a rule for a path only if it must send that path, and following its parent wouldn't get it there.
- `names` gives every name that the path has had, and no other. It's empty exactly when the path isn't in use.

**Every call** in the three lists of calls above comes to an end, and none of the package's own indexes or slices can be out of range.

### Where the proofs stop
- They're checked for segments that are Int, Text, or a record of a Text and an Int (proved.stet). Bool and variant segments are only tested. For another type, a claim on your own function that calls the package is proved for that type.
- They're about calls that return, so they don't rule out running out of memory, and they say nothing about speed. They assume the claims of Stet's standard library.
- Saving and loading are proved for the lists themselves. Writing those to a file, and reading them back, is up to you.
- Three things are checked at run time: that `image`'s count at a place doesn't overflow as it goes up or down by one, that a total of rules is one that memory could hold, and that `chain` and the forwarding tables, which recurse about 50 levels deep at most, have enough stack.
- The failures' messages and the numbers in a `NoSuchVersion` are only tested. So is what "Size and speed" says of growth, such as that a history without merges is never exponential. The times in that section are only measured.
- The tests limit time and memory only loosely, and don't run the costly cases above.

The tests also compare the operations with a slow model, on generated tables, sets and histories, and try some on every small one. They check the examples in "Limits that can break links" too.

To run the proofs and the tests, use `stet prove` and `stet test --scripts`. NOTES.md lists the rules that any change has to keep.
