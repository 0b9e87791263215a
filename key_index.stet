// Says which of a path's prefixes could be keys, so that the others needn't be hashed.
//
// Hashing a prefix takes a pass over it. That's cheap while the keys have only a few lengths. If
// they have many, a tree of their segments finds the longest one in a single pass.

part proofs/key_index

import ./prefix_map { AnyPath, parent }

// With more lengths than this, a tree saves more than it costs to build.
const few_sizes = 16

pub type KeyIndex<S: Key + Copy + Owned> { sizes: Set<Int>, longest: Size, tree: Tree<S>? }

// The first node is the root.
type Tree<S: Key + Copy + Owned> { nodes: List<Node<S>> }
  claim is_linked(@nodes)

type Node<S: Key + Copy + Owned> { children: Map<S, Size>, is_key: Bool }

pub fn KeyIndex.of<S: Key + Copy + Owned, V: Owned>(entries: Map<List<S>, V>) -> KeyIndex<S> {
  claim every key, _ in entries { result.lists(key) }

  var sizes = Set<Int>(), longest: Size = 0
  for key, _ in entries {
    sizes.add(key.size)
    longest = max(longest, key.size)
  }

  if sizes.size <= few_sizes { return KeyIndex { sizes, longest, tree: none } }

  var tree = Tree<S> { nodes: [Node { children: Map(), is_key: false }] }
  for key, _ in entries { tree.add(key) }
  KeyIndex { sizes, longest, tree }
}

pub fn KeyIndex.add(edit self, key: [S]) {
  claim @lists(key)
  claim every other: AnyPath<S> {
    if (old self).lists(other.segments) { @lists(other.segments) }
  }

  @sizes.add(key.size)
  @longest = max(@longest, key.size)
  if edit @tree is some(tree) { tree.add(key) }
}

pub fn KeyIndex.has_size(self, size: Int) -> Bool { size <= @longest and @sizes.has(size) }

// Returns a size such that no longer prefix of the path is a key.
pub fn KeyIndex.bound(self, path: [S]) -> Size {
  claim result <= path.size
  claim every size in result + 1..=path.size { not @lists(path[..size]) }

  if @tree is some(tree) { tree.longest_key(path) } else { min(path.size, @longest) }
}

fn Tree.add(edit self, key: [S]) {
  claim @holds(key)
  claim every other: AnyPath<S> {
    if (old self).holds(other.segments) { @holds(other.segments) }
  }

  var at: Size = 0
  for depth, segment in key {
    invariant is_linked(@nodes) and grew(old @nodes, @nodes)
    invariant at < @nodes.size and node_for(@nodes, key[..depth]) == at

    spec before = @nodes
    next = @nodes.size
    at = @nodes[at].children.get_or_insert(segment, next)
    if at == next { @nodes.push(Node { children: Map(), is_key: false }) }
    proof keeping_a_node(before, @nodes, key[..depth])
  }

  spec unmarked = @nodes
  @nodes[at].is_key = true
  proof keeping_a_node(unmarked, @nodes, key)
}

// Returns the size of the longest key that the path starts with, or 0 if there's none.
fn Tree.longest_key(self, path: [S]) -> Size {
  claim result <= path.size
  claim every size in result + 1..=path.size { not @holds(path[..size]) }

  var at: Size = 0, longest: Size = 0
  for depth, segment in path {
    invariant at < @nodes.size and node_for(@nodes, path[..depth]) == at and longest <= depth

    proof nothing_below_a_gap(@nodes, path, depth + 1, path.size)
    at = @nodes[at].children.get(segment) else return longest
    if @nodes[at].is_key { longest = depth + 1 }
  }

  longest
}

// The claims are written in terms of these definitions, which are never compiled.

pub spec fn KeyIndex.lists(self, key: [S]) -> Bool {
  key.size <= @longest and @sizes.has(key.size) and (@tree is not some(tree) or tree.holds(key))
}

spec fn Tree.holds(self, key: [S]) -> Bool {
  node_for(@nodes, key) is some(at) and 0 <= at < @nodes.size and @nodes[at].is_key
}

spec fn node_for<S: Key + Copy + Owned>(nodes: [Node<S>], path: [S]) -> Int? {
  last = path.last() else return 0
  above = try node_for(nodes, parent(path))
  if 0 <= above < nodes.size and nodes[above].children.get(last) is some(at) { at } else { none }
}

spec fn is_linked<S: Key + Copy + Owned>(nodes: [Node<S>]) -> Bool {
  nodes.size > 0 and every node in nodes {
    every _, child in node.children { child < nodes.size }
  }
}
