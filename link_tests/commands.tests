// A command is tried until it's confirmed or its tries run out, and gets one outcome.
import ../link { Counts, Settings }
import ./ends { End, command_on_lead, confirmation_on_lead, reading_on_lead, settle, usual }

test "both ends can send at once, and each one's commands are confirmed in order" {
  var a = End.new(), b = End.new()
  expect a.command("hold") == 1 and a.command("hold") == 2 and a.command("") == 3
  expect b.command("door open") == 1
  b.reading("1222 C")
  settle(edit a, edit b)
  expect b.told() == ["command hold", "1 confirmed", "command hold", "command "]
  expect a.told()
    == ["command door open", "reading 1222 C", "1 confirmed", "2 confirmed", "3 confirmed"]
  expect a.link.counts() == Counts {} and b.link.counts() == Counts {}
}

test "a command is handed over once, though a try is damaged and a confirmation is lost" {
  for bit in 0..8 * command_on_lead(7, 1, "ramp").size {
    var a = End.new(), b = End.new()
    _ = a.command("ramp")
    var first_try = a.written()
    first_try[bit / 8] ^= u8(1) << (bit % 8)
    b.trickle(first_try)
    a.advance(99)
    expect a.written() == [] and b.told() == []

    a.advance(1)
    b.trickle(a.written())
    expect b.told() == ["command ramp"] and b.written() == confirmation_on_lead(7, 1)

    a.advance(100)
    settle(edit a, edit b)
    expect b.told() == [] and a.told() == ["1 confirmed"]
    expect a.link.counts() == Counts { resends: 2 } and b.link.counts().repeats == 1
  }
}

test "a confirmation of anything but the command on its way changes nothing" {
  var a = End.new()
  a.trickle(confirmation_on_lead(7, 1))
  _ = a.command("a")
  _ = a.command("b")
  ids: List<(u32, u64)> = [(7, 0), (7, 2), (8, 1), (7, 1 + (1 << 32))]
  for (run, number) in ids { a.trickle(confirmation_on_lead(run, number)) }
  expect a.told() == [] and a.written() == command_on_lead(7, 1, "a")

  a.trickle(confirmation_on_lead(7, 1).repeat(2))
  expect a.told() == ["1 confirmed"] and a.written() == command_on_lead(7, 2, "b")
  expect a.link.counts() == Counts {}
}

test "on a cut lead, each try has a whole wait, and then the queue is abandoned" {
  var a = End.new(), b = End.new()
  for message in ["a", "b", "c"] { _ = a.command(message) }
  expect a.command("d") fails :queue_full
  for now in 0..300 {
    if now == 150 { a.reading("1222 C") }
    expected: List<u8> = match now {
      0 | 100 | 200 => command_on_lead(7, 1, "a")
      150 => reading_on_lead("1222 C")
      else => []
    }

    expect a.written() == expected and a.told() == []
    a.advance(1)
  }

  expect a.told() == ["1 unconfirmed", "2 unsent", "3 unsent"] and a.written() == []
  expect a.command("e") == 4
  settle(edit a, edit b)
  expect b.told() == ["command e"] and a.told() == ["4 confirmed"]
}

test "a jump in time brings only one try, and a late confirmation changes nothing" {
  var a = End.new(), b = End.new()
  _ = a.command("a")
  b.trickle(a.written())
  expect b.told() == ["command a"]
  for elapsed_ms in [10_000, 100] {
    a.advance(elapsed_ms)
    expect a.log.written == command_on_lead(7, 1, "a")
    b.trickle(a.written())
    a.advance(0)
    expect a.written() == []
  }

  a.advance(99)
  expect a.told() == []
  a.advance(1)
  expect a.told() == ["1 unconfirmed"]

  _ = a.command("b")
  _ = a.written()
  expect b.log.written == confirmation_on_lead(7, 1).repeat(3)
  a.trickle(b.written())
  expect a.told() == [] and a.written() == []

  a.advance(100)
  settle(edit a, edit b)
  expect b.told() == ["command b"] and a.told() == ["2 confirmed"]
  expect b.link.counts() == Counts { repeats: 2 }
}

test "the longest wait and the longest jump don't overflow" {
  var a = End.new(Settings { ..usual, wait_ms: Int.max_value(), tries: 1 })
  a.advance(Int.max_value())
  _ = a.command("a")
  a.advance(Int.max_value() - 1)
  expect a.told() == []
  a.advance(Int.max_value())
  expect a.told() == ["1 unconfirmed"]
}
