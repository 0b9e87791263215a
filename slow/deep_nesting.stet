// Runs test/deep_nesting.stet's histories with 1,000 moves each. That can take over a minute, so
// the gate leaves it out. Run it with `stet run slow/deep_nesting.stet`.
import /test/deep_nesting { nested_folders, releases }

fn main() {
  // Each call should take under ten seconds. This leaves room for a machine that's slow or busy.
  limit = 20s
  nested_folders(depth: 300, move_count: 1000, limit)
  releases(count: 500, limit)
}
