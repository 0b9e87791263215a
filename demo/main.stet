// A site's pages have been reorganized three times. This collapses the redirects into one table,
// and asks it some questions.
import renaming { Branches, Renaming, Rule }

fn path(text: Str) -> List<Text> { text.split('/').map(segment => copy segment) }

fn move(from: Str, to: Str) -> Rule<Text> { Rule { from: path(from), to: path(to) } }

fn shown(segments: [Text]) -> Text { "/{segments.join("/")}" }

fn listed(paths: Set<List<Text>>) -> Text { paths.keys().sorted().map(shown).join(", ") }

fn print_rules(title: Str, moves: Renaming<Text>) {
  Console.print(title)
  for rule in moves.sorted_rules() { Console.print("  {shown(rule.from)} -> {shown(rule.to)}") }
}

fn main() {
  redirects = Renaming.chain([
    Renaming.of([move("wiki", "docs"), move("wiki/news", "blog")]),
    Renaming.of([move("docs/api", "reference")]),
    Renaming.of([move("docs", "guide")]),
  ])

  print_rules("Three reorganizations, as one table:", redirects)
  Console.print("/wiki/api/list is now {shown(redirects.apply(path("wiki/api/list")))}")
  Console.print("Behind /reference/list: {listed(redirects.origins(path("reference/list")))}")

  wiki = Branches.of([path("wiki")])
  now = redirects.image(wiki)
  Console.print("The wiki became {listed(now.included())}, without {listed(now.excluded())}")

  _ = redirects.inverse() catch clash {
    Console.print("There's no inverse, since {shown(clash.first)} and {shown(clash.second)} meet")
  }

  print_rules("But the wiki alone can be taken back:", redirects.inverse_within(wiki))
}
