# Notes

## Open questions about the spec
- **What happens to a path that no rule matches?** We leave it where it is. So the single move
  `src -> lib` can't be inverted, since `src` and a `lib` that was already there both end up at
  `lib`. That's the spec's refusal, read over all paths. Callers who know that `lib` wasn't in use
  can say so, and invert the table within the branches that were.
- **Does an inverse have to work in both directions?** The spec refuses only when two paths meet, so
  we invert a table such as `docs -> docs/v1`, which sends nothing to `docs`. Its inverse undoes it,
  but it doesn't undo its inverse.
- **Should `then` and `chain` be able to refuse a table that's too large?** They set no limit, and a
  minimal table can double with each step: 17 steps of two rules each can need 262,142 rules, and
  30 would use up the memory. The alternative is an optional limit, and a failure when it's passed.

## Rules that must always hold
1. A path is moved by the longest rule that matches it, and by no other.
2. A composed table sends every path exactly where its parts would send it in turn.
3. Tables that act alike reduce to the same rules, and none of those rules could be left out.
4. Asking what's behind a new path gives every old path that ends up there, and no other.
5. Inversion is refused, with two example paths, whenever both would end up in the same place.
   Otherwise the inverse takes every path back to where it was.
6. A translated set of branches has exactly the paths that the original's paths are sent to, or
   that are sent into it.
7. A new set has exactly the paths that its branches and holes describe.
8. A table that's made from another's rules equals it. So does a set that's made from another's
   branches and holes.
9. A table undoes its inverse at every place that some path reaches.
10. Collapsing a series never takes exponential time or memory, unless its result is that large.

## Other rules that a user would notice
- If several pairs of paths collide, or two tables disagree on several paths, which example is given
  may depend on the order in which the rules were given. So may the order of a returned Set.
- If several rules conflict, the `Conflict` names the earliest one that contradicts a rule before
  it. A rule conflicts even if it would have changed nothing.
- The root is a path like any other, and so is a branch's own prefix. Moving all of a path's
  children isn't the same as moving that path, even if the segment type has only a few values.
- An inverse moves the paths that nothing reached by whichever of its rules match them.
