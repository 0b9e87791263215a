import system { FakeLog, FakeStdout }

test "the demo collapses, questions and undoes the site's redirects" {
  var stdout = FakeStdout.new()
  code = with Console = edit stdout, Log = FakeLog.new() { main() }
  expect code == 0
  expect stdout.out.utf8_lossy().trim_end() == """
    Three reorganizations, as one table:
      /docs -> /guide
      /docs/api -> /reference
      /wiki -> /guide
      /wiki/api -> /reference
      /wiki/news -> /blog
    /wiki/api/list is now /reference/list
    Behind /reference/list: /docs/api/list, /reference/list, /wiki/api/list
    The wiki became /blog, /guide, /reference, without /guide/api, /guide/news
    There's no inverse, since /docs/api and /wiki/api meet
    But the wiki alone can be taken back:
      /blog -> /wiki/news
      /guide -> /wiki
      /reference -> /wiki/api
    """
}
