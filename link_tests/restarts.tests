// What outlasts a restart of either end, and what doesn't.
import ../link { NothingToRetry, Settings }
import ./ends { End, settle, usual }

test "after either end restarts, new commands get through, and no old confirmation counts" {
  var a = End.new(), b = End.new()
  _ = a.command("x")
  b.trickle(a.written())
  expect b.told() == ["command x"]

  a = End.new(Settings { ..usual, run: 8 })
  expect a.command("x") == 1
  _ = a.written()
  a.trickle(b.written())
  expect a.told() == []
  a.advance(100)
  settle(edit a, edit b)
  expect b.told() == ["command x"] and a.told() == ["1 confirmed"]

  b = End.new(Settings { ..usual, run: 9 })
  _ = a.command("y")
  settle(edit a, edit b)
  expect b.told() == ["command y"] and a.told() == ["2 confirmed"]
}

test "a retry outlasts the receiver's restart" {
  var a = End.new()
  _ = a.command("a")
  a.lose_tries()
  expect a.told() == ["1 unconfirmed"]

  var b = End.new(Settings { ..usual, run: 9 })
  expect a.retry() == 1
  settle(edit a, edit b)
  expect b.told() == ["command a"] and a.told() == ["1 confirmed"]
}

test "there's nothing to retry after the sender's restart" {
  var a = End.new()
  _ = a.command("a")
  a.lose_tries()
  expect a.told() == ["1 unconfirmed"]

  a = End.new(Settings { ..usual, run: 8 })
  expect a.retry() fails NothingToRetry {}
}

test "README.md's limit: with a reused run number, an old confirmation confirms a lost command" {
  settings = Settings { ..usual, tries: 1 }
  var a = End.new(settings), b = End.new()
  _ = a.command("heat")
  b.trickle(a.written())

  a = End.new(settings)
  _ = a.command("stop")
  _ = a.written()
  a.trickle(b.written())
  expect a.told() == ["1 confirmed"] and b.told() == ["command heat"]
}

test "README.md's limit: a retry hands a command to a restarted receiver again" {
  var a = End.new(Settings { ..usual, tries: 1 }), b = End.new()
  _ = a.command("up 10")
  b.trickle(a.written())
  a.advance(100)
  expect b.told() == ["command up 10"] and a.told() == ["1 unconfirmed"]

  b = End.new(Settings { ..usual, run: 8 })
  expect a.retry() == 1
  settle(edit a, edit b)
  expect b.told() == ["command up 10"] and a.told() == ["1 confirmed"]
}
