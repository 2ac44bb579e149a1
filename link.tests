import ./plain
import ./link_tests/ends {
  End, command_on_lead, confirmation_on_lead, day_ms, reading_on_lead, settle, usual,
}
import ./link_tests/plain_link { Seen }

test "only a command with the last one's run and whole number is a repeat" {
  var b = End.new()
  ids: List<(u32, u64)> = [(0, 0), (7, 1), (7, 1 + (1 << 32)), (7, u64.max_value()), (7, 2), (8, 2)]
  for (run, number) in ids {
    b.trickle(command_on_lead(run, number, "hold").repeat(2))
    expect b.told() == ["command hold"]
    expect b.written() == confirmation_on_lead(run, number).repeat(2)
  }

  expect b.link.counts() == Counts { repeats: ids.size }
}

test "after either end restarts, new commands get through, and no old confirmation counts" {
  var a = End.new(), b = End.new()
  _ = a.command("x")
  b.trickle(a.written())
  expect b.told() == ["command x"]

  a = End.new(Settings { ..usual, run: 8 })
  expect a.command("x") == 1
  _ = a.written()
  a.trickle(b.written())
  expect a.told() == []
  a.advance(100)
  settle(edit a, edit b)
  expect b.told() == ["command x"] and a.told() == ["1 confirmed"]

  b = End.new(Settings { ..usual, run: 9 })
  _ = a.command("y")
  settle(edit a, edit b)
  expect b.told() == ["command y"] and a.told() == ["2 confirmed"]
}

test "a new command isn't taken for a repeat, however many were lost before it" {
  set_time_limit(120s)
  for lost in [1, 255, 65_535] {
    settings = Settings { ..usual, tries: 1 }
    var a = End.new(settings), b = End.new(settings)
    _ = a.command("hold")
    settle(edit a, edit b)
    expect b.told() == ["command hold"] and a.told() == ["1 confirmed"]
    for number in 2..2 + lost {
      _ = a.command("hold")
      _ = a.written()
      a.advance(100)
      expect a.told() == ["{number} unconfirmed"]
    }

    _ = a.command("hold")
    settle(edit a, edit b)
    expect b.told() == ["command hold"] and a.told() == ["{lost + 2} confirmed"]
  }
}

test "a retry outlasts the receiver's restart" {
  var a = End.new()
  _ = a.command("a")
  a.lose_tries()
  expect a.told() == ["1 unconfirmed"]

  var b = End.new(Settings { ..usual, run: 9 })
  expect a.retry() == 1
  settle(edit a, edit b)
  expect b.told() == ["command a"] and a.told() == ["1 confirmed"]
}

test "there's nothing to retry after the sender's restart" {
  var a = End.new()
  _ = a.command("a")
  a.lose_tries()
  expect a.told() == ["1 unconfirmed"]

  a = End.new(Settings { ..usual, run: 8 })
  expect a.retry() fails NothingToRetry {}
}

test "a command that lost its last zero isn't handed over a day later" {
  is_together = each(true, false)
  var a = End.new(), b = End.new()
  _ = a.command("heat")
  b.trickle(a.written()[..23])
  a.lose_tries()
  expect a.told() == ["1 unconfirmed"]

  a.advance(day_ms - 300)
  a.reading("20 C")
  if is_together {
    b.update(day_ms, a.written())
  } else {
    b.advance(day_ms)
    b.trickle(a.written())
  }

  expect b.told() == ["reading 20 C"] and b.written() == []
  expect b.link.counts() == Counts { malformed: 1 }

  expect a.retry() == 1
  settle(edit a, edit b)
  expect b.told() == ["command heat"] and a.told() == ["1 confirmed"]
}

test "a frame of any kind is acted on just if no whole wait of silence is inside it" (
  pauses: [u8; 3],
  is_together: Bool,
) {
  silence_ms = pauses.sum(pause => Int(pause))
  frames = [
    (reading_on_lead("20 C"), "reading 20 C"),
    (command_on_lead(7, 1, "heat"), "command heat"),
    (confirmation_on_lead(7, 1), "1 confirmed"),
  ]

  for wait_ms in [max(silence_ms, 1), silence_ms + 1] {
    for (bytes, effect) in frames {
      for cut in 0..bytes.size {
        var end = End.new(Settings { ..usual, wait_ms })
        _ = end.command("a")
        end.trickle(bytes[..cut])
        if is_together {
          for pause in pauses[..2] { end.update(pause, []) }
          end.update(pauses[2], bytes[cut..])
        } else {
          for pause in pauses { end.advance(pause) }
          end.trickle(bytes[cut..])
        }

        // The first byte is the zero in front of the frame.
        if cut > 1 and silence_ms >= wait_ms {
          expect end.told() == [] and end.link.counts().malformed == 1
          expect end.link.counts().dropped() == 1
          end.trickle(bytes[1..])
        }

        expect end.told() == [effect]
      }
    }
  }
}

test "only a whole wait inside a frame spoils it, and an empty fragment doesn't end the silence" {
  heat = command_on_lead(7, 1, "heat")
  var b = End.new()
  for byte in heat {
    b.advance(99)
    b.trickle([byte])
  }

  b.advance(day_ms)
  b.trickle(reading_on_lead("20 C"))
  expect b.told() == ["command heat", "reading 20 C"] and b.link.counts() == Counts {}

  b = End.new()
  b.trickle(heat[..10])
  b.advance(60)
  b.feed([])
  b.advance(40)
  expect b.link.counts() == Counts {}
  b.trickle(heat[10..])
  expect b.told() == [] and b.link.counts() == Counts { malformed: 1 }

  b.trickle(List.filled(200, u8(0xff)))
  b.advance(100)
  b.trickle(heat)
  expect b.told() == ["command heat"] and b.link.counts() == Counts { malformed: 2 }
}

test "a spoiled frame takes all up to the next zero with it, and is counted once" {
  var b = End.new()
  for _ in 0..3 {
    b.trickle([0x5a])
    for _ in 0..2 { b.advance(Int.max_value()) }
  }

  expect b.link.counts() == Counts {}
  fragment = concat([command_on_lead(7, 1, "heat")[1..], reading_on_lead("20 C")[1..]])
  b.feed(fragment)
  expect b.told() == ["reading 20 C"] and b.link.counts() == Counts { malformed: 1 }
}

test "under a reused run number, a command with other bytes isn't taken for a repeat" {
  var a = End.new(), b = End.new()
  _ = a.command("heat")
  settle(edit a, edit b)
  expect b.told() == ["command heat"] and a.told() == ["1 confirmed"]

  a = End.new()
  _ = a.command("stop")
  b.trickle(a.written())
  expect b.told() == ["command stop"] and b.written() == confirmation_on_lead(7, 1)
  a.advance(100)
  b.advance(100)
  settle(edit a, edit b)
  expect b.told() == [] and a.told() == ["1 confirmed"]
  expect b.link.counts() == Counts { repeats: 1 }

  for message in ["sto", "", ""] {
    a = End.new()
    _ = a.command(message)
    settle(edit a, edit b)
    expect a.told() == ["1 confirmed"]
  }

  expect b.told() == ["command sto", "command "] and b.link.counts() == Counts { repeats: 2 }
}

// With so few values, two commands in a row often differ in just one thing.
type Bit = u8 where it <= 1
type Bits = List<Bit> where it.size <= 2

test "each command that's confirmed is handed over, unless it's the last one all over again" (
  commands: List<(Bit, Bit, Bits)>,
) {
  var b = End.new(Settings { ..usual, max_message_size: 2 })
  for i, (run, number, bits) in commands {
    message = bits.map(bit => u8(bit))
    is_repeat = i > 0 and commands[i] == commands[i - 1]
    b.trickle(command_on_lead(run, number, message).repeat(2))
    expected: List<Text> = if is_repeat { [] } else { ["command {message.utf8_lossy()}"] }
    expect b.told() == expected and b.written() == confirmation_on_lead(run, number).repeat(2)
  }
}

// Returns an end that had no room for step "d" of a schedule, and then gave up on "a" to "c".
fn after_lost_steps(settings: Settings) -> End {
  var a = End.new(settings)
  for message in ["a", "b", "c"] { _ = a.command(message) }
  expect a.command("d") fails :queue_full
  a.lose_tries()
  expect a.told() == ["1 unconfirmed", "2 unsent", "3 unsent"]
  a
}

test "unless it's set to halt, a link goes on with a schedule whose earlier steps were lost" {
  var a = after_lost_steps(usual), b = End.new()
  expect a.command("d") == 4
  settle(edit a, edit b)
  expect b.told() == ["command d"] and a.told() == ["4 confirmed"]
}

test "a link that halts takes no later step until it's resumed, even if a retry is confirmed" {
  var a = after_lost_steps(Settings { ..usual, halts: true }), b = End.new()
  expect a.command("d") fails :halted
  expect a.written() == [] and a.retry() == 1
  settle(edit a, edit b)
  expect a.told() == ["1 confirmed"]
  expect a.command("d") fails :halted

  a.link.resume()
  for message in ["b", "c", "d"] { _ = a.command(message) }
  settle(edit a, edit b)
  expect a.told() == ["4 confirmed", "5 confirmed", "6 confirmed"]
  expect b.told() == ["command a", "command b", "command c", "command d"]
}

test "a halted link refuses only new commands, until it's resumed" {
  var a = End.new(Settings { ..usual, queue_size: 1, halts: true }), b = End.new()
  _ = a.command("a")
  a.link.resume()
  a.lose_tries()
  expect a.told() == ["1 unconfirmed"] and a.retry() == 1
  expect a.command("b") fails :halted
  expect a.command("x".repeat(33)) fails :too_long
  a.link.resume()
  expect a.command("b") fails :queue_full
  a.lose_tries()
  expect a.told() == ["1 unconfirmed"]
  expect a.command("b") fails :halted

  a.reading("20 C")
  _ = b.command("door open")
  settle(edit a, edit b)
  expect a.told() == ["command door open"] and b.told() == ["reading 20 C", "1 confirmed"]

  a.link.resume()
  expect a.retry() == 1
  settle(edit a, edit b)
  expect b.told() == ["command a"] and a.told() == ["1 confirmed"]
}

type Turn = offer | carry | carry_back | lose | lose_back | wait | retry

test "a link that halts skips no step, though its program ignores every outcome" (
  turns: List<Turn>,
) {
  settings = Settings { ..usual, queue_size: 2, tries: 1, halts: true }
  var a = End.new(settings), b = End.new(), next_step = 0
  for turn in turns.repeat(4) {
    match turn {
      :offer => {
        _ = a.command("step {next_step}") catch _ { continue }
        next_step += 1
      }
      :carry => b.trickle(a.written())
      :carry_back => a.trickle(b.written())
      :lose => _ = a.written()
      :lose_back => _ = b.written()
      :wait => a.advance(100)
      :retry => _ = a.retry() catch _ { continue }
    }
  }

  handed = b.told()
  expect handed == List.filled_by(handed.size, step => "command step {step}")
}

test "a confirmation that came in a pause counts, and the next command has its whole wait" {
  var a = End.new(Settings { ..usual, tries: 1 }), b = End.new()
  for message in ["a", "b"] { _ = a.command(message) }
  b.trickle(a.written())
  expect b.told() == ["command a"]

  a.update(120, b.written())
  expect a.told() == ["1 confirmed"] and a.written() == command_on_lead(7, 2, "b")
  a.advance(99)
  expect a.told() == []
  a.advance(1)
  expect a.told() == ["2 unconfirmed"]
}

test "a pause that brought no confirmation ends the wait, after its bytes are taken in" {
  var a = End.new(Settings { ..usual, tries: 1 })
  for message in ["a", "b"] { _ = a.command(message) }
  a.update(120, reading_on_lead("20 C"))
  expect a.told() == ["reading 20 C", "1 unconfirmed", "2 unsent"]
}

test "a perfect lead confirms each command at its first try, however busy the programs are" (
  pauses: List<(Milliseconds, Milliseconds)>,
) {
  for tries in 1..=2 {
    settings = Settings { ..usual, queue_size: pauses.size + 1, tries }
    var a = End.new(settings), b = End.new(settings)
    for _ in pauses { _ = a.command("hold") }
    for i, (a_pause, b_pause) in pauses {
      b.update(b_pause, a.written())
      a.update(a_pause, b.written())
      expect b.told() == ["command hold"] and a.told() == ["{i + 1} confirmed"]
    }

    expect a.link.counts() == Counts {} and b.link.counts() == Counts {}
  }
}

test "an update's time counts against a try, unless an unspoiled confirmation comes with it" {
  var a = End.new(), b = End.new()
  _ = a.command("a")
  first_try = a.written()
  a.update(60, reading_on_lead("20 C"))
  expect a.told() == ["reading 20 C"] and a.written() == []
  a.update(40, [])
  expect a.log.written == first_try

  b.trickle(a.written())
  confirmation = b.written()
  expect b.told() == ["command a"] and confirmation.size == 20
  a.trickle(confirmation[..10])
  a.update(10_000, confirmation[10..])
  expect a.link.counts() == Counts { malformed: 1, resends: 2 }
  expect a.told() == [] and a.log.written == first_try

  b.update(10_000, a.written())
  a.update(0, b.written())
  expect a.told() == ["1 confirmed"]
}

test "the time that comes with a frame's first bytes isn't silence inside it" {
  heat = command_on_lead(7, 1, "heat")
  var b = End.new()
  b.update(day_ms, heat[..10])
  b.update(99, heat[10..])
  expect b.told() == ["command heat"] and b.link.counts() == Counts {}
}

test "one call's events come in the order of the frames that cause them" {
  var a = End.new(Settings { ..usual, tries: 1 })
  for message in ["a", "b"] { _ = a.command(message) }
  _ = a.written()
  confirmation = confirmation_on_lead(7, 1)
  fragment = concat([
    reading_on_lead("20 C"),
    confirmation,
    command_on_lead(7, 1, "door open"),
    confirmation,
  ])

  // An End keeps what's written apart from what's told, so this has a list of its own.
  var events = List<Seen>()
  a.link.update(500, fragment, event => events.push(plain_link.owned(event)))
  expect events == [
    :reading(copy "20 C".bytes),
    :outcome(1, :confirmed),
    :write(command_on_lead(7, 2, "b")),
    :command(copy "door open".bytes),
    :write(confirmation),
  ]

  a.advance(99)
  expect a.told() == [] and a.written() == []
  a.advance(1)
  expect a.told() == ["2 unconfirmed"] and a.written() == []
}

test "a link halts at each unconfirmed command, and starts again unhalted" {
  settings = Settings { ..usual, tries: 1, halts: true }
  var a = End.new(settings)
  for message in ["a", "b"] { _ = a.command(message) }
  a.update(100, [])
  expect a.told() == ["1 unconfirmed", "2 unsent"] and a.retry() == 1

  a.link.resume()
  expect a.command("c") == 3 and a.written() == command_on_lead(7, 1, "a").repeat(2)
  a.update(500, confirmation_on_lead(7, 1))
  expect a.told() == ["1 confirmed"] and a.written() == command_on_lead(7, 3, "c")
  a.update(100, confirmation_on_lead(7, 2))
  expect a.told() == ["3 unconfirmed"]
  expect a.command("d") fails :halted
  expect a.link.counts() == Counts { resends: 1 }

  a = End.new(Settings { ..settings, run: 8 })
  expect a.command("d") == 1
}

test "a repeat is still known after readings, strays and dropped frames" {
  heat = command_on_lead(7, 1, "heat")
  stop = command_on_lead(7, 2, "stop")
  var b = End.new()
  b.trickle(heat)
  expect b.told() == ["command heat"] and b.written() == confirmation_on_lead(7, 1)

  b.trickle(command_on_lead(7, 2, "x".repeat(33)))
  b.trickle(reading_on_lead("20 C"))
  b.trickle(plain.frame("stray"))
  b.trickle(stop[..stop.size - 1])
  b.advance(100)
  b.trickle(heat)
  expect b.told() == ["reading 20 C"] and b.written() == confirmation_on_lead(7, 1)
  expect b.link.counts() == Counts { repeats: 1, strays: 1, malformed: 1, too_long: 1 }
}

test "README.md's limit: with a reused run number, an old confirmation confirms a lost command" {
  settings = Settings { ..usual, tries: 1 }
  var a = End.new(settings), b = End.new()
  _ = a.command("heat")
  b.trickle(a.written())

  a = End.new(settings)
  _ = a.command("stop")
  _ = a.written()
  a.trickle(b.written())
  expect a.told() == ["1 confirmed"] and b.told() == ["command heat"]
}

test "README.md's limit: a retry hands a command to a restarted receiver again" {
  var a = End.new(Settings { ..usual, tries: 1 }), b = End.new()
  _ = a.command("up 10")
  b.trickle(a.written())
  a.advance(100)
  expect b.told() == ["command up 10"] and a.told() == ["1 unconfirmed"]

  b = End.new(Settings { ..usual, run: 8 })
  expect a.retry() == 1
  settle(edit a, edit b)
  expect b.told() == ["command up 10"] and a.told() == ["1 confirmed"]
}
