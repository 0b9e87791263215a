# Notes

## Open questions about the spec
None.

## Rules that must always hold
1. A path is moved by the longest rule that matches it, and by no other.
2. A composed table sends every path exactly where its parts would send it in turn.
3. Tables that act alike reduce to the same rules, and none of those rules could be left out.
4. Asking what's behind a new path gives every old path that ends up there, and no other.
5. Inversion is refused, with two example paths, whenever both would end up in the same place.
   Otherwise the inverse takes every path back to where it was, and the table undoes its inverse at
   every place that some path reaches.
6. A new set has exactly the paths that its branches and holes describe. A translated one has
   exactly those that the original's paths are sent to, or that are sent into it.
7. A table that's made from another's rules equals it. So does a set that's made from another's
   branches and holes.
8. The paths in use at a version are where the steps take those of version 0. That has every path,
   apart from those that lead to one which a move rules out.
9. A move is refused, and changes nothing, for the first of these that applies: two rules have one
   target, a rule's branch has no path in use, or it would rule out what a step moved by name. A
   merge is never refused.
10. Between any two versions, a path in use goes exactly where the steps take it. Going back is
    refused exactly when two such paths meet, so a history without merges can always be undone.
11. The forwarding table never moves a path that's in use now, whichever version is published. It
    takes every former name in one hop to where one of its own holders is now. That's its holder at
    the published version, if it has one, and otherwise its latest. So publishing the latest version
    gives the same table as naming none.
12. A history's table has a rule for a path only if it must send that path, and following its parent
    wouldn't get it there. Without merges, a table between two versions has no more rules than all
    the steps have together.
13. A present path's names are exactly those that it, or anything merged into it, has had.
14. Whatever README.md says of time and memory is true, and where a small answer is known to be
    costly, it gives both. None of these ever takes exponential time or memory:
    - Collapsing a series, unless its result is that large.
    - Any call on a history without merges.
    - Going back, whether or not it's refused.
    - The steps that stay inside one branch, for a table between two versions, if the steps between
      those versions leave that branch alone.
    - The steps that stay inside one branch, for a forwarding table, if no former name is in that
      branch or leads into it. A name leads where that table sends it, so its other holders don't
      count.

## Other rules that a user would notice
- If several pairs of paths collide, or two tables disagree on several paths, which example is given
  may depend on the order in which the rules were given. So may the order of a returned Set.
- A rule conflicts with another even if it would have changed nothing.
- The root is a path like any other, and so is a branch's own prefix. Moving all of a path's
  children isn't the same as moving that path, even if the segment type has only a few values.
- An inverse moves the paths that nothing reached by whichever of its rules match them.
- A move's rule isn't an `UnusedBranch` if any path in its branch is in use, even if its prefix
  isn't, or a longer rule carries all of those paths.
- A move may rule out the folder that something was moved into. After `a -> b/c` and `b/c -> d`, the
  move `x -> b` is accepted.
- A step with no rules is accepted, and makes a new version.
- If both of the versions that are asked for are missing, the failure names the one to start from.
