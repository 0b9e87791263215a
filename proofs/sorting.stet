// Why a table's rules have only one order.

part of renaming

proof fn paths_are_ordered<S: Key + Copy + Owned + Ordered>(a: [S], b: [S], c: [S]) {
  claim not (a < b and b < a)
  claim a < b or b < a or a == b
  claim not (a < c) or a < b or b < c
}

proof fn prefixes_are_ordered<S: Key + Copy + Owned + Ordered>(rules: [Rule<S>]) {
  claim is_strict_weak_order(rules, (one, other) => one.from < other.from)

  prove every a in rules {
    every b in rules {
      every c in rules {
        not (a.from < b.from and b.from < a.from)
          and (not (a.from < c.from) or a.from < b.from or b.from < c.from)
      }
    }
  } by {
    paths_are_ordered(a.from, b.from, c.from)
  }
}
