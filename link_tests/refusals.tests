// The settings and the messages that a link refuses, and what it says of them.
import ../link { Counts, Link, NothingToRetry, Refusal, Settings }
import ./ends { End, command_on_lead, confirmation_on_lead, reading_on_lead, settle, usual }

test "zero is refused for the queue size, the wait or the tries, and allowed for the rest" {
  expect Link.new(Settings { ..usual, queue_size: 0 }) fails :zero_queue_size
  expect Link.new(Settings { ..usual, wait_ms: 0 }) fails :zero_wait
  expect Link.new(Settings { ..usual, tries: 0 }) fails :zero_tries
  _ = Link.new(Settings { max_message_size: 0, queue_size: 1, wait_ms: 1, tries: 1, run: 0 })
}

test "a bad setting is shown as the first that's zero" {
  no_tries = Settings { ..usual, tries: 0 }
  no_wait = Settings { ..no_tries, wait_ms: 0 }
  expect why_refused(Settings { ..no_wait, queue_size: 0 }) == "a link's queue size can't be zero"
  expect why_refused(no_wait) == "a link's wait can't be zero"
  expect why_refused(no_tries) == "a link's number of tries can't be zero"
}

fn why_refused(settings: Settings) -> Text {
  _ = Link.new(settings) catch refusal { return "{refusal}" }
  panic("the settings were accepted")
}

test "a refusal uses no number, and too long comes before a full queue" {
  var a = End.new(Settings { ..usual, queue_size: 1 })
  expect a.command("x".repeat(33)) fails :too_long
  expect a.command("a") == 1
  expect a.command("x".repeat(33)) fails :too_long
  expect a.command("b") fails :queue_full
  expect a.written() == command_on_lead(7, 1, "a")
  a.trickle(confirmation_on_lead(7, 1))
  expect a.command("c") == 2 and a.written() == command_on_lead(7, 2, "c")
}

test "each refusal is shown as its reason" {
  expect "{Refusal.too_long}" == "the message is over the link's limit"
  expect "{Refusal.halted}" == "the link is halted, since a command was unconfirmed"
  expect "{Refusal.queue_full}" == "the link's queue of commands is full"
  expect "{NothingToRetry {}}" == "the link has nothing to retry"
}

test "a reading at the limit gets through, and any longer one is refused or dropped" {
  for limit in [0, 8, 236, 237, 238, 249, 250, 251] {
    var a = End.new(Settings { ..usual, max_message_size: limit })
    message = "x".repeat(limit)
    expect a.reading(message + "x") fails :too_long
    a.reading(message)
    expect a.written() == reading_on_lead(message)

    for extra in 0..=20 { a.trickle(reading_on_lead("x".repeat(limit + extra))) }
    expect a.told() == ["reading {message}"] and a.link.counts() == Counts { too_long: 20 }
  }
}

test "a command at the limit is confirmed, and any longer one is dropped" {
  for limit in [0, 8, 236, 237, 238, 249, 250, 251] {
    settings = Settings { ..usual, max_message_size: limit }
    var a = End.new(settings), b = End.new(settings)
    for extra in 1..=3 { b.trickle(command_on_lead(7, 1, "x".repeat(limit + extra))) }
    expect b.written() == [] and b.link.counts() == Counts { too_long: 3 }

    _ = a.command("x".repeat(limit))
    settle(edit a, edit b)
    expect b.told() == ["command {"x".repeat(limit)}"] and a.told() == ["1 confirmed"]
  }
}

test "a message is refused over the sender's limit, and never confirmed over the receiver's" {
  var a = End.new(), b = End.new(Settings { ..usual, max_message_size: 8 })
  expect a.command("x".repeat(33)) fails :too_long
  expect a.reading("x".repeat(33)) fails :too_long
  _ = a.command("12345678")
  settle(edit a, edit b)
  expect b.told() == ["command 12345678"] and a.told() == ["1 confirmed"]

  a.reading("123456789")
  _ = a.command("123456789")
  for _ in 0..3 {
    settle(edit a, edit b)
    expect a.told() == []
    a.advance(100)
  }

  expect b.told() == [] and a.told() == ["2 unconfirmed"]
  expect b.link.counts() == Counts { too_long: 4 }
}
