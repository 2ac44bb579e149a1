// What a link can retry, and what a retry sends.
import ../link { Counts, NothingToRetry, Settings }
import ./ends { End, command_on_lead, confirmation_on_lead, settle, usual }

test "a retry sends the unconfirmed command again, and none that were unsent" {
  var a = End.new(), b = End.new()
  for message in ["a", "b"] { _ = a.command(message) }
  for _ in 0..3 { a.advance(100) }
  expect a.told() == ["1 unconfirmed", "2 unsent"]
  expect a.written() == command_on_lead(7, 1, "a").repeat(3)

  expect a.retry() == 1 and a.log.written == command_on_lead(7, 1, "a")
  settle(edit a, edit b)
  expect b.told() == ["command a"] and a.told() == ["1 confirmed"]
  expect a.link.counts() == Counts { resends: 3 }

  expect a.command("c") == 3
  settle(edit a, edit b)
  expect b.told() == ["command c"] and a.told() == ["3 confirmed"]
}

test "a retry has all its tries and waits afresh, and can itself be retried" {
  var a = End.new(), b = End.new()
  _ = a.command("a")
  first_try = a.written()
  a.lose_tries()
  expect a.told() == ["1 unconfirmed"]

  a.advance(50)
  expect a.retry() == 1 and a.command("b") == 2 and a.command("c") == 3
  expect a.command("d") fails :queue_full
  for now in 350..650 {
    expected: List<u8> = if now is 350 | 450 | 550 { first_try } else { [] }
    expect a.written() == expected and a.told() == []
    a.advance(1)
  }

  expect a.told() == ["1 unconfirmed", "2 unsent", "3 unsent"] and a.written() == []
  expect a.retry() == 1
  settle(edit a, edit b)
  expect b.told() == ["command a"] and a.told() == ["1 confirmed"]
  expect a.link.counts() == Counts { resends: 6 }
}

test "a retry has the same bytes, whatever else the link has done since" {
  message = List.filled_by(each(32, 0), i => u8(i))
  var a = End.new(Settings { ..usual, queue_size: 1 }), b = End.new()
  _ = a.command(message)
  a.lose_tries()
  expect a.told() == ["1 unconfirmed"]

  reading = List.filled(32, u8(0xff))
  a.reading(reading)
  expect a.command("x".repeat(33)) fails :too_long
  _ = b.command("door open")
  settle(edit a, edit b)
  expect a.told() == ["command door open"]
  expect b.told() == ["reading {reading.utf8_lossy()}", "1 confirmed"]

  expect a.retry() == 1 and a.log.written == command_on_lead(7, 1, message)
  settle(edit a, edit b)
  expect b.told() == ["command {message.utf8_lossy()}"] and a.told() == ["1 confirmed"]
}

test "a retry of a command that had arrived is confirmed, and isn't handed over again" {
  var a = End.new(), b = End.new()
  _ = a.command("a")
  b.trickle(a.written())
  _ = b.written()
  a.lose_tries()
  expect a.retry() == 1
  settle(edit a, edit b)
  expect b.told() == ["command a"] and a.told() == ["1 unconfirmed", "1 confirmed"]
  expect b.link.counts() == Counts { repeats: 1 }
}

test "a slow confirmation counts only while the retried command is on its way" {
  var a = End.new(), b = End.new()
  _ = a.command("a")
  for _ in 0..3 {
    b.trickle(a.written())
    a.advance(100)
  }

  confirmation = confirmation_on_lead(7, 1)
  expect b.told() == ["command a"] and b.written() == confirmation.repeat(3)
  expect a.told() == ["1 unconfirmed"]
  a.trickle(confirmation)
  expect a.told() == []

  expect a.retry() == 1 and a.written() == command_on_lead(7, 1, "a") and a.told() == []
  a.trickle(confirmation)
  expect a.told() == ["1 confirmed"]
  a.trickle(confirmation)
  expect a.told() == [] and a.written() == []
}

test "the numbers behind a retried command skip those that were unsent" {
  var a = End.new(), b = End.new()
  for message in ["a", "b", "c"] { _ = a.command(message) }
  a.lose_tries()
  expect a.told() == ["1 unconfirmed", "2 unsent", "3 unsent"]

  expect a.retry() == 1 and a.command("d") == 4 and a.command("e") == 5
  a.lose_tries()
  expect a.told() == ["1 unconfirmed", "4 unsent", "5 unsent"]

  expect a.retry() == 1 and a.command("f") == 6 and a.command("g") == 7
  settle(edit a, edit b)
  expect b.told() == ["command a", "command f", "command g"]
  expect a.told() == ["1 confirmed", "6 confirmed", "7 confirmed"]
}

test "there's nothing to retry until a command is unconfirmed, or once it has been retried" {
  var a = End.new(), b = End.new()
  expect a.retry() fails NothingToRetry {}
  _ = a.command("a")
  settle(edit a, edit b)
  expect b.told() == ["command a"] and a.told() == ["1 confirmed"]
  expect a.retry() fails NothingToRetry {}

  _ = a.command("b")
  a.lose_tries()
  expect a.told() == ["2 unconfirmed"]
  expect a.retry() == 2 and a.written() == command_on_lead(7, 2, "b")
  a.advance(50)
  expect a.retry() fails NothingToRetry {}
  expect a.written() == [] and a.told() == []

  a.advance(50)
  settle(edit a, edit b)
  expect b.told() == ["command b"] and a.told() == ["2 confirmed"]
  expect a.retry() fails NothingToRetry {}
  expect a.link.counts() == Counts { resends: 4 }
}

test "there's nothing to retry once a newer command has gone out, until that's unconfirmed" {
  var a = End.new(), b = End.new()
  _ = a.command("heat")
  a.lose_tries()
  _ = a.command("stop")
  expect a.retry() fails NothingToRetry {}
  settle(edit a, edit b)
  expect a.retry() fails NothingToRetry {}
  expect b.told() == ["command stop"] and a.told() == ["1 unconfirmed", "2 confirmed"]
  expect a.written() == []

  for message in ["c", "d"] {
    _ = a.command(message)
    a.lose_tries()
  }

  expect a.retry() == 4 and a.written() == command_on_lead(7, 4, "d")
}
