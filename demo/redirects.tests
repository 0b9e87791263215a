import system { FakeLog, FakeStdout }

test "the README's first example prints the redirects that it shows" {
  var stdout = FakeStdout.new()
  code = with Console = edit stdout, Log = FakeLog.new() { main() }
  expect code == 0
  expect stdout.out.utf8_lossy().trim_end() == """
    /docs/api -> /reference
    /news -> /blog
    /wiki -> /docs
    /wiki/api -> /reference
    /wiki/api/list is now /reference/list
    """
}
