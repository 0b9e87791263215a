// Why sorting a table's rules puts them in order.

part of renaming

proof fn prefixes_are_ordered<S: Key + Copy + Owned + Ordered>(rules: [Rule<S>]) {
  claim is_strict_weak_order(rules, (one, other) => one.from < other.from)
}
