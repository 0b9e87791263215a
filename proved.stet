// The laws that take several calls. Each function makes the calls as a user would, and is only here
// for its proof. This file has no `pub module` line, so users can't import it.

import ./branches
import ./renaming { Branches }

// A set can be saved by `included` and `excluded`, and loaded by `Branches.of`.
pub fn reload_set<S: Key + Copy + Owned>(set: Branches<S>) -> Branches<S> {
  claim result == set

  included = set.included().into_list()
  excluded = set.excluded().into_list()
  proof branches.roots_describe_set(set, included, excluded)
  Branches.of(included, excluded)
}
