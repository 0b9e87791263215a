# Reviews

## 2027-01-08, at 3ab3657
I called the package from a separate project, with a built program. No answer was wrong. There are
two bugs, and in both a small answer takes more memory than a machine has.

**Tried, and fine**
- 2,000 random trees with up to 40 moves each, which reuse names, with segments such as `""`, `..`
  and `a/b`. `between`, `forwarding_favoring`, `names` and `chain` matched where the folders really
  were, apart from question 1 below.
- Bool, Char, optional, tuple and byte-list segments. Versions from the least Int to the greatest.
  The message of each failure.
- 1,000 steps in a tree of 300 folders, with up to a tenth of them merges. A folder of 300 renamed
  pages that's moved 1,000 times. A folder that's pushed down 1,000 levels. No call took over 2 s.

### Bug 1: after a few dozen merges, the forwarding table runs out of memory on the way to one rule
**Input.** Dissolve n albums into their parent, one step each.
```stet
var history = History<Text>.new()
history.add_move(Renaming.of([Rule { from: ["wiki"], to: ["docs"] }]))
for i in 0..n {
  history.add_merge(Renaming.of([Rule { from: ["photos", "album{i}"], to: ["photos"] }]))
}

redirects = history.forwarding()
```
**Right answer.** Just `wiki -> docs`, at once, for any n. All of `photos` is still in use, so none
of it is redirected. README.md warns that with merges "a table, a set or a path's names can double
with each step", but this table has one rule. Recording and `in_use` take under a millisecond.

**What it did.** Each further album doubles the time and the memory.

| n | `forwarding()` | Memory |
|-|-|-|
| 16 | one rule, in 0.4 s | 141 MB |
| 20 | one rule, in 10 s | 2.7 GB |
| 22 | one rule, in 44 s | 11 GB |
| 30 | no answer when I stopped it, after 38 s | 12 GB |

`forwarding_favoring(0)` does the same at 30. So a site with this history can't get any of its
redirects. Merging `site/drafts -> site` and `site/staging -> site` in turn grows as badly, and
takes 2.6 s after twelve rounds.

### Bug 2: a large merge, and then a step that's undone, takes gigabytes for a small table
**Input.** Four tables, where i goes from 0 to n - 1:
- `merge` has the rules `users/u{i} -> shared`.
- `shift` has the rules `shared/p{i} -> shared/p{(i + 1) % n}`.
- `undo` is `shift.inverse()`.
- `last` has only `wiki -> docs`.

Call `Renaming.chain([merge, shift, undo, last])`.

**Right answer.** The n rules of `merge`, and `wiki -> docs`, in milliseconds.
`Renaming.chain([merge, shift, undo]).then(last)` gives that in 15 ms for n = 5,000. The series has
only 15,001 rules, and README.md says that a series with a small result doesn't build a huge table
on the way.

**What it did.** The answer was right whenever it came.

| n | `chain` | Memory |
|-|-|-|
| 1,000 | 2.6 s | 0.9 GB |
| 2,000 | 15 s | 3.4 GB |
| 3,000 | 31 s | 8 GB |
| 5,000 | no answer when I stopped it, after 29 s | 12 GB |

A history does the same. After `add_merge(merge)`, `add_move(shift)` and `add_move(undo)`,
`between(0, 3)` takes 8 s and 2.3 GB for its 2,000 rules, and I stopped it at 12 GB for n = 5,000.
`forwarding()` is as slow as `between` at n = 1,000, where both take about 2 s.

### For the owner to decide
These follow the written rules, or are gaps that the documents name. Each could hurt a user.
1. **Should a published name be redirected while something else has it?** This is the open question
   in NOTES.md. After `docs -> archive` and `wiki -> docs`, publishing 0 gives only `wiki -> docs`,
   though the ticket's words add `docs -> archive`. It also drops links that hide nothing real. With
   `docs/api -> api` before those two, the published `docs/api` isn't sent to `api`, because the wiki
   *could* have had an `api`.
2. **Should a folder that's lifted into its parent get a redirect?** After the move
   `docs/v1 -> docs`, both `forwarding()` and `forwarding_favoring(0)` are empty, so every old link
   breaks without a warning. `docs/v1` counts as still in use, since there could have been a
   `docs/v1/v1`. The albums of bug 1 get no redirects either. `between(0, 1)` has the rule.
3. **Should a refusal to go back be cheap?** README.md says that going back builds the forward table
   first. In bug 1's history, `between(latest, 0)` takes 10 s and 2 GB at n = 20, to say that two
   paths meet at step 3. At 30, I stopped it at 12 GB.
4. **Should a rule that the user wrote count as moving by name, even if it's implied?** After one
   move with `a -> b` and `a/x -> b/x`, the move `c -> b/x` is accepted, and `a/x` is taken never to
   have existed. Its old links then lead to what was `c`. Only a table's minimal rules count.
