import renaming { Renaming, Rule }
import ./model { Draft, rule, rules_of, table_of }

// Letters have no order, so these tests use their positions.
fn numbered(draft: Draft) -> List<Rule<Int>> {
  rules_of(draft).map(given => Rule {
    from: given.from.map(letter => Int(letter)),
    to: given.to.map(letter => Int(letter)),
  })
}

test "rules are sorted segment by segment, with a parent before its children" {
  // As joined text, "a-b" would come before "a/z".
  moves = table_of([("b", "1"), ("a-b", "2"), ("a/z", "3"), ("a", "4"), ("", "5"), ("a/b/c", "6")])
  expect moves.sorted_rules() == [
    rule("", "5"),
    rule("a", "4"),
    rule("a/b/c", "6"),
    rule("a/z", "3"),
    rule("a-b", "2"),
    rule("b", "1"),
  ]
}

test "the sorted rules are the table's rules, each once and in order" (draft: Draft) {
  moves = Renaming.of(numbered(draft))
  sorted = moves.sorted_rules()
  expect Set.of(sorted) == moves.rules()
  for at in 1..sorted.size { expect sorted[at - 1].from < sorted[at].from }
}
