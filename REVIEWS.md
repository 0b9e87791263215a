# Reviews

## 2027-01-08, at 3ab3657
I called the package from a separate project, with a built program. No answer was wrong. There are
two bugs, and in both a small answer takes more memory than a machine has.

**Tried, and fine**
- 2,000 random trees with up to 40 moves each, which reuse names, with segments such as `""`, `..`
  and `a/b`. `between`, `forwarding_favoring`, `names` and `chain` matched where the folders really
  were, apart from question 1 below.
- Bool, Char, optional, tuple and byte-list segments. Versions from the least Int to the greatest.
  The message of each failure.
- 1,000 steps in a tree of 300 folders, with up to a tenth of them merges. A folder of 300 renamed
  pages that's moved 1,000 times. A folder that's pushed down 1,000 levels. No call took over 2 s.

### Bug 1: after a few dozen merges, the forwarding table runs out of memory on the way to one rule
**Input.** Dissolve n albums into their parent, one step each.
```stet
var history = History<Text>.new()
history.add_move(Renaming.of([Rule { from: ["wiki"], to: ["docs"] }]))
for i in 0..n {
  history.add_merge(Renaming.of([Rule { from: ["photos", "album{i}"], to: ["photos"] }]))
}

redirects = history.forwarding()
```
**Right answer.** Just `wiki -> docs`, at once, for any n. All of `photos` is still in use, so none
of it is redirected. README.md warns that with merges "a table, a set or a path's names can double
with each step", but this table has one rule. Recording and `in_use` take under a millisecond.

**What it did.** Each further album doubles the time and the memory.

| n | `forwarding()` | Memory |
|-|-|-|
| 16 | one rule, in 0.4 s | 141 MB |
| 20 | one rule, in 10 s | 2.7 GB |
| 22 | one rule, in 44 s | 11 GB |
| 30 | no answer when I stopped it, after 38 s | 12 GB |

`forwarding_favoring(0)` does the same at 30. So a site with this history can't get any of its
redirects. Merging `site/drafts -> site` and `site/staging -> site` in turn grows as badly, and
takes 2.6 s after twelve rounds.

### Bug 2: a large merge, and then a step that's undone, takes gigabytes for a small table
**Input.** Four tables, where i goes from 0 to n - 1:
- `merge` has the rules `users/u{i} -> shared`.
- `shift` has the rules `shared/p{i} -> shared/p{(i + 1) % n}`.
- `undo` is `shift.inverse()`.
- `last` has only `wiki -> docs`.

Call `Renaming.chain([merge, shift, undo, last])`.

**Right answer.** The n rules of `merge`, and `wiki -> docs`, in milliseconds.
`Renaming.chain([merge, shift, undo]).then(last)` gives that in 15 ms for n = 5,000. The series has
only 15,001 rules, and README.md says that a series with a small result doesn't build a huge table
on the way.

**What it did.** The answer was right whenever it came.

| n | `chain` | Memory |
|-|-|-|
| 1,000 | 2.6 s | 0.9 GB |
| 2,000 | 15 s | 3.4 GB |
| 3,000 | 31 s | 8 GB |
| 5,000 | no answer when I stopped it, after 29 s | 12 GB |

A history does the same. After `add_merge(merge)`, `add_move(shift)` and `add_move(undo)`,
`between(0, 3)` takes 8 s and 2.3 GB for its 2,000 rules, and I stopped it at 12 GB for n = 5,000.
`forwarding()` is as slow as `between` at n = 1,000, where both take about 2 s.

### For the owner to decide
These follow the written rules, or are gaps that the documents name. Each could hurt a user.
1. **Should a published name be redirected while something else has it?** This is the open question
   in NOTES.md. After `docs -> archive` and `wiki -> docs`, publishing 0 gives only `wiki -> docs`,
   though the ticket's words add `docs -> archive`. It also drops links that hide nothing real. With
   `docs/api -> api` before those two, the published `docs/api` isn't sent to `api`, because the wiki
   *could* have had an `api`.
2. **Should a folder that's lifted into its parent get a redirect?** After the move
   `docs/v1 -> docs`, both `forwarding()` and `forwarding_favoring(0)` are empty, so every old link
   breaks without a warning. `docs/v1` counts as still in use, since there could have been a
   `docs/v1/v1`. The albums of bug 1 get no redirects either. `between(0, 1)` has the rule.
3. **Should a refusal to go back be cheap?** README.md says that going back builds the forward table
   first. In bug 1's history, `between(latest, 0)` takes 10 s and 2 GB at n = 20, to say that two
   paths meet at step 3. At 30, I stopped it at 12 GB.
4. **Should a rule that the user wrote count as moving by name, even if it's implied?** After one
   move with `a -> b` and `a/x -> b/x`, the move `c -> b/x` is accepted, and `a/x` is taken never to
   have existed. Its old links then lead to what was `c`. Only a table's minimal rules count.

## 2027-01-08, at ac241fe
A second review, which looked where the first didn't. I called the package from separate projects,
with built programs. Again no answer was wrong. There are two more bugs of cost. The code hasn't
changed, so the first review's bugs and questions still stand.

**Tried, and fine**
- 10,000 random histories that mix merges and moves, with up to three rules in a step, and rules
  from or to the root. Each refusal's reason, `in_use`, `between` both ways, both forwarding tables
  and `names` matched a new model of the tickets' words and NOTES.md's rule 14. No redirect led in a
  circle, even from a name that was never in use.
- The same 3,000 histories and series with u8, i128, array, nested list, variant, Box, Frozen,
  Duration and `Rule` segments, and with text that differs only in NULs or accents. Every answer had
  the size that it has for Int. A table of `()` segments also composes and inverts.
- Comparing tables and sets inside records, lists, tuples and optionals. Saving a table as JSON and
  loading it. Adding a step to a copy of a history. `stet prove` in a project that uses the package.
- 500 short patterns of tables, each repeated to about 200 steps. Wherever calling `then` in turn
  took under a second, `chain` wasn't much slower.

The inputs below use this helper.
```stet
fn step(from: [Text], to: [Text]) -> Renaming<Text> { Renaming.of([Rule { from, to }]) }
```

### Bug 3: later steps make `between` run out of memory, for versions that have no merge between them
**Input.** Move the wiki, dissolve n albums into their parent, and then rename one photo.
```stet
var history = History<Text>.new()
history.add_move(step(["wiki"], ["docs"]))
for i in 0..n { history.add_merge(step(["photos", "album{i}"], ["photos"])) }
history.add_move(step(["photos", "cat"], ["photos", "kitten"]))

first = history.between(0, 1)
```
**Right answer.** Just `wiki -> docs`, at once, for any n. The only step asked about is a move with
one rule, and nothing later touches `wiki` or `docs`. Without the rename of the photo, the same
call takes under a millisecond at n = 30.

**What it did.** Each further album at least doubles the time and the memory.

| n | `between(0, 1)` | Memory |
|-|-|-|
| 16 | one rule, in 0.4 s | 0.1 GB |
| 20 | one rule, in 13 s | 2.1 GB |
| 22 | one rule, in 64 s | 8.9 GB |
| 30 | no answer when I stopped it, after 88 s | 12 GB |

Even `between(1, 1)`, which has no rules, gave no answer in a minute at n = 30, with a last step of
`inbox -> photos/new`. So one accepted move takes away tables that the history gave a moment before.
The albums are bug 1's, but this is another call, and needs that last move. README.md only warns of
`between` where a large step is undone, or where the table itself doubles.

### Bug 4: 1,000 moves that nest 300 folders take about 40 s for each call, not a second or two
**Input.** There are no merges, and every move goes to a free name. Put each of n folders under the
next, and rename it `prev`. Then rename the top one until there are 1,000 steps.
```stet
var history = History<Text>.new()
for i in 1..n {
  history.add_move(step(["f{i}"], ["f{i + 1}", "f{i}"]))
  history.add_move(step(["f{i + 1}", "f{i}"], ["f{i + 1}", "prev"]))
}

var top = n
while history.version() < 1000 {
  history.add_move(step(["f{top}"], ["f{top + 1}"]))
  top += 1
}
```
**Right answer.** n rules from `between(0, 1000)`, and 1,000 from `forwarding()`, in a few seconds.
For 1,000 moves in a tree of 300 folders, README.md says "If the moves nest the folders very deep,
that's a second or two". Without the renames to `prev`, the same nesting does take about a second.

**What it did.** The tables had those sizes, but recording and asking for both took over two minutes.

| n | Recording | `between(0, 1000)` | `forwarding()` | Memory |
|-|-|-|-|-|
| 50 | 0.5 s | 0.6 s | 0.7 s | 0.1 GB |
| 100 | 2.8 s | 2.8 s | 3.9 s | 0.4 GB |
| 300 | 41 s | 39 s | 50 s | 2.3 GB |

`between(1000, 0)` and `in_use(0)` each take 37 s at 300. Few trees are so deep, but a release
script could make one. After 500 rounds of `docs -> docs/prev` and `drafts/r{i} -> docs/current`,
recording has taken 31 s, and each table takes over 20 s.

### For the owner to decide
These follow the written rules, but each could hurt a user.

5. **Should a history be able to say that a folder was created at an old name?** After the move
   `docs -> archive`, someone makes a new `docs`. No step says that, so `forwarding()` goes on sending
   it to `archive`, which hides it. Moving it to `blog` is refused with "there's nothing to move".
   Merging it into `blog` is accepted, but `between(1, 2)` then has no rules, with no warning.
6. **Should a move's undoing always be accepted as a move?** Make one move with `docs -> archive` and
   `docs/api -> docs/api`, which leaves the API where it is. `between(1, 0)` is `archive -> docs`,
   but `add_move` refuses that table, since `docs/api` is taken. Adding `docs/api -> docs/api` to it
   doesn't help, because that rule isn't minimal, as in question 4.
7. **Should `forwarding` need gigabytes without any merges?** Rename 10,000 pages in one step, and
   then rename their folder 1,000 times. The 11,000 rules take 12 s and 3.5 GB. With 100,000 pages
   and 100 renames, it's 14 s and 3.1 GB. README.md warns of the time, but not of the memory.
