import renaming { Renaming, Rule }
import ./model { Draft, rule, rules_of, table_of }

// Letters have no order, so these tests use their positions.
fn numbered(draft: Draft) -> List<Rule<Int>> {
  rules_of(draft).map(given => Rule {
    from: given.from.map(letter => Int(letter)),
    to: given.to.map(letter => Int(letter)),
  })
}

test "rules are sorted segment by segment, with a parent before its children" {
  // As joined text, "a-b" would come before "a/z".
  moves = table_of([("b", "1"), ("a-b", "2"), ("a/z", "3"), ("a", "4"), ("", "5"), ("a/b/c", "6")])
  expect moves.sorted_rules() == [
    rule("", "5"),
    rule("a", "4"),
    rule("a/b/c", "6"),
    rule("a/z", "3"),
    rule("a-b", "2"),
    rule("b", "1"),
  ]
}

test "the sorted rules are the table's rules, each once and in order" (draft: Draft) {
  moves = Renaming.of(numbered(draft))
  sorted = moves.sorted_rules()
  expect Set.of(sorted) == moves.rules()
  for at in 1..sorted.size { expect sorted[at - 1].from < sorted[at].from }
}

test "a saved table loads as it was, and saves the same way again" (draft: Draft) {
  moves = Renaming.of(numbered(draft))
  loaded = Renaming.of(moves.sorted_rules())
  expect loaded == moves and loaded.sorted_rules() == moves.sorted_rules()
  expect Renaming.of(numbered(draft).reversed()).sorted_rules() == moves.sorted_rules()
}

test "a composed table loads as it was, in either order of its rules" (one: Draft, two: Draft) {
  both = Renaming.of(rules_of(one)).then(Renaming.of(rules_of(two)))
  saved = both.rules().into_list()
  expect Renaming.of(saved) == both and Renaming.of(saved.reversed()) == both
}

test "the table that moves nothing is saved as no rules" {
  expect Renaming<Text>.identity().sorted_rules().is_empty()
  expect Renaming<Text>.of([]) == Renaming.identity()
}
