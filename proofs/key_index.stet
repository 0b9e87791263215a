// For key_index.stet: why a tree keeps its keys as it grows, and why a search of it can stop at the
// first gap.

part of key_index

// `after` has all of the nodes, links and keys that `before` has.
spec fn grew<S: Key + Copy + Owned>(before: [Node<S>], after: [Node<S>]) -> Bool {
  before.size <= after.size and every at in 0..before.size {
    (after[at].is_key or not before[at].is_key)
      and every segment, child in before[at].children { after[at].children.get(segment) == child }
  }
}

proof fn keeping_a_node<S: Key + Copy + Owned>(before: [Node<S>], after: [Node<S>], path: [S]) {
  require grew(before, after)
  claim if node_for(before, path) is some(at) { node_for(after, path) == at }

  if not path.is_empty() { keeping_a_node(before, after, parent(path)) }
}

proof fn nothing_below_a_gap<S: Key + Copy + Owned>(
  nodes: [Node<S>],
  path: [S],
  gap: Int,
  end: Int,
) {
  require 0 <= gap <= end <= path.size
  claim if node_for(nodes, path[..gap]) is none {
    every size in gap..=end { node_for(nodes, path[..size]) is none }
  }

  decreases end

  if end > gap { nothing_below_a_gap(nodes, path, gap, end - 1) }
}
