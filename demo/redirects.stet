// README.md's first example: a site is reorganized three times, and this prints its redirects.
import renaming { History, Renaming, Rule }

fn path(text: Str) -> List<Text> { text.split('/').map(segment => copy segment) }

fn step(from: Str, to: Str) -> Renaming<Text> {
  Renaming.of([Rule { from: path(from), to: path(to) }])
}

fn main() {
  var history = History<Text>.new()
  history.add_move(step("wiki", "docs"))
  history.add_move(step("docs/api", "reference"))
  history.add_merge(step("news", "blog"))  // There was already a blog.

  redirects = history.forwarding()
  for rule in redirects.sorted_rules() {
    Console.print("/{rule.from.join("/")} -> /{rule.to.join("/")}")
  }

  Console.print("/wiki/api/list is now /{redirects.apply(path("wiki/api/list")).join("/")}")
}
