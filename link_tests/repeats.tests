// A receiver takes a command for a repeat just if it's the last one all over again.
import ../link { Counts, Settings }
import ../plain
import ./ends { End, command_on_lead, confirmation_on_lead, reading_on_lead, settle, usual }

test "only a command with the last one's run and whole number is a repeat" {
  var b = End.new()
  ids: List<(u32, u64)> = [(0, 0), (7, 1), (7, 1 + (1 << 32)), (7, u64.max_value()), (7, 2), (8, 2)]
  for (run, number) in ids {
    b.trickle(command_on_lead(run, number, "hold").repeat(2))
    expect b.told() == ["command hold"]
    expect b.written() == confirmation_on_lead(run, number).repeat(2)
  }

  expect b.link.counts() == Counts { repeats: ids.size }
}

test "a new command isn't taken for a repeat, however many were lost before it" {
  set_time_limit(120s)
  for lost in [1, 255, 65_535] {
    settings = Settings { ..usual, tries: 1 }
    var a = End.new(settings), b = End.new(settings)
    _ = a.command("hold")
    settle(edit a, edit b)
    expect b.told() == ["command hold"] and a.told() == ["1 confirmed"]
    for number in 2..2 + lost {
      _ = a.command("hold")
      _ = a.written()
      a.advance(100)
      expect a.told() == ["{number} unconfirmed"]
    }

    _ = a.command("hold")
    settle(edit a, edit b)
    expect b.told() == ["command hold"] and a.told() == ["{lost + 2} confirmed"]
  }
}

test "under a reused run number, a command with other bytes isn't taken for a repeat" {
  var a = End.new(), b = End.new()
  _ = a.command("heat")
  settle(edit a, edit b)
  expect b.told() == ["command heat"] and a.told() == ["1 confirmed"]

  a = End.new()
  _ = a.command("stop")
  b.trickle(a.written())
  expect b.told() == ["command stop"] and b.written() == confirmation_on_lead(7, 1)
  a.advance(100)
  b.advance(100)
  settle(edit a, edit b)
  expect b.told() == [] and a.told() == ["1 confirmed"]
  expect b.link.counts() == Counts { repeats: 1 }

  for message in ["sto", "", ""] {
    a = End.new()
    _ = a.command(message)
    settle(edit a, edit b)
    expect a.told() == ["1 confirmed"]
  }

  expect b.told() == ["command sto", "command "] and b.link.counts() == Counts { repeats: 2 }
}

test "a repeat is still known after readings, strays and dropped frames" {
  heat = command_on_lead(7, 1, "heat")
  stop = command_on_lead(7, 2, "stop")
  var b = End.new()
  b.trickle(heat)
  expect b.told() == ["command heat"] and b.written() == confirmation_on_lead(7, 1)

  b.trickle(command_on_lead(7, 2, "x".repeat(33)))
  b.trickle(reading_on_lead("20 C"))
  b.trickle(plain.frame("stray"))
  b.trickle(stop[..stop.size - 1])
  b.advance(100)
  b.trickle(heat)
  expect b.told() == ["reading 20 C"] and b.written() == confirmation_on_lead(7, 1)
  expect b.link.counts() == Counts { repeats: 1, strays: 1, malformed: 1, too_long: 1 }
}

// With so few values, two commands in a row often differ in just one thing.
type Bit = u8 where it <= 1
type Bits = List<Bit> where it.size <= 2

test "each command that's confirmed is handed over, unless it's the last one all over again" (
  commands: List<(Bit, Bit, Bits)>,
) {
  var b = End.new(Settings { ..usual, max_message_size: 2 })
  for i, (run, number, bits) in commands {
    message = bits.map(bit => u8(bit))
    is_repeat = i > 0 and commands[i] == commands[i - 1]
    b.trickle(command_on_lead(run, number, message).repeat(2))
    expected: List<Text> = if is_repeat { [] } else { ["command {message.utf8_lossy()}"] }
    expect b.told() == expected and b.written() == confirmation_on_lead(run, number).repeat(2)
  }
}
