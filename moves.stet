// What a move rules out, and why one can be refused.

part of renaming

// The rules for the prefixes `first` and `second` have the same target.
pub data SharedTarget<S: Key + Copy + Owned> { first: List<S>, second: List<S>, target: List<S> }

SharedTarget<S: Shown> is Shown {
  fn text(self) -> Text { "{@first} and {@second} can't both move to {@target}" }
}

// No path in a rule's branch is in use.
pub data UnusedBranch<S: Key + Copy + Owned> { prefix: List<S> }

UnusedBranch<S: Shown> is Shown {
  fn text(self) -> Text { "there's nothing to move at or below {@prefix}" }
}

// The move would rule out what's now at `path`, which the step with this number moved by name.
pub data TargetTaken<S: Key + Copy + Owned> { path: List<S>, step: Int }

TargetTaken<S: Shown> is Shown {
  fn text(self) -> Text {
    "a target isn't free: the move would rule out {@path}, which step {@step} moved by name"
  }
}

// Returns the rules turned around. They aren't reduced, since each one claims its target's branch.
fn Renaming.reversed_rules(self) -> Targets<S> fails SharedTarget<S> {
  claim fails == @shares_a_target()
  claim if fails SharedTarget(found) { @shows_shared(found) }
  claim if succeeds { are_reversed(@targets.entries, result.entries) }

  var back = Map<List<S>, List<S>>()
  for from, to in @targets.entries {
    invariant every end, start in back {
      @targets.entries.get(start) == end and not _rest.has(start)
    }

    invariant every start, end in @targets.entries { _rest.has(start) or back.get(end) == start }

    if back.put(to, from) is some(first) { fail SharedTarget { first, second: from, target: to } }
  }

  PrefixMap.new(back)
}

// Returns the prefix of a rule whose branch has none of the set's paths, if there is one.
fn Renaming.unused_prefix(self, used: Branches<S>) -> List<S>? {
  claim match result {
    some(prefix) => @targets.entries.has(prefix) and has_none_below(used, prefix)
    none => every from, _ in @targets.entries { not has_none_below(used, from) }
  }

  // A prefix that isn't in the set can still have one of the set's branches below it.
  var above = Set<List<S>>()
  roots = used.included()
  for root in roots {
    invariant every prefix in above { not has_none_below(used, prefix) }
    invariant every done in roots {
      _rest.has(done) or @lists_rules_above(above, done, done.size)
    }

    spec before = above
    for size in 0..root.size {
      invariant (every prefix in before { above.has(prefix) })
        and @lists_rules_above(above, root, size)

      if @targets.get(root[..size]) is not none { above.add(root[..size]) }
    }
  }

  for from, _ in @targets.entries {
    prove used.contains(from) != has_none_below(used, from) or above.has(from) by {
      finding_a_root(self, used, above, from)
    }

    if not used.has(from) and not above.has(from) { return from }
  }

  none
}

// Returns the paths that this table rules out as a move. They're the ones that the reversed rules
// don't take back, since those give each place to the rule with the longest target there.
fn Renaming.ruled_out(self, back: Targets<S>) -> Branches<S> {
  proved require are_reversed(@targets.entries, back.entries)
  claim every path: AnyPath<S> { result.contains(path.segments) == @rules_out(path.segments) }

  // A path can only differ from its parent at a rule, or by following its parent onto a target.
  var marks = Map<List<S>, Bool>()
  for from, to in @targets.entries {
    marks[from] = false
    rival = inherited_destination(back, to)
    marks[rival] = destination(back, @apply(rival)) != rival
  }

  prove every path: AnyPath<S> {
    branches.marked(marks, path.segments) == @rules_out(path.segments)
  } by {
    marks_what_is_ruled_out(self, back.entries, marks, path.segments)
    ruled_out_unless_taken_back(self, back.entries, path.segments)
  }

  branches.from_marks(marks)
}

// The claims are written in terms of these definitions, which are never compiled.

// The path ends up in a target's branch, and the rule with the longest target there didn't carry
// it.
pub spec fn Renaming.rules_out(self, path: [S]) -> Bool {
  any from, to in @targets.entries {
    @is_longest_target(to, @moved(path)) and not @carries(from, path)
  }
}

spec fn Renaming.is_longest_target(self, to: [S], end: [S]) -> Bool {
  to.is_prefix_of(end) and every _, other in @targets.entries {
    if other.is_prefix_of(end) { other.size <= to.size }
  }
}

spec fn Renaming.carries(self, from: [S], path: [S]) -> Bool {
  from.is_prefix_of(path) and is_longest_match(@targets.entries, path, from.size)
}

pub spec fn Renaming.shares_a_target(self) -> Bool {
  any first, to in @targets.entries {
    any second, other in @targets.entries { first != second and to == other }
  }
}

pub spec fn Renaming.shows_shared(self, found: SharedTarget<S>) -> Bool {
  found.first != found.second
    and @targets.entries.get(found.first) == found.target
    and @targets.entries.get(found.second) == found.target
}
