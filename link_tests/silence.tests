// A whole wait of silence inside a frame spoils it.
import ../link { Counts, Settings }
import ./ends { End, command_on_lead, confirmation_on_lead, day_ms, reading_on_lead, settle, usual }

test "a command that lost its last zero isn't handed over a day later" {
  is_together = each(true, false)
  var a = End.new(), b = End.new()
  _ = a.command("heat")
  b.trickle(a.written()[..23])
  a.lose_tries()
  expect a.told() == ["1 unconfirmed"]

  a.advance(day_ms - 300)
  a.reading("20 C")
  if is_together {
    b.update(day_ms, a.written())
  } else {
    b.advance(day_ms)
    b.trickle(a.written())
  }

  expect b.told() == ["reading 20 C"] and b.written() == []
  expect b.link.counts() == Counts { malformed: 1 }

  expect a.retry() == 1
  settle(edit a, edit b)
  expect b.told() == ["command heat"] and a.told() == ["1 confirmed"]
}

test "a frame of any kind is acted on just if no whole wait of silence is inside it" (
  pauses: [u8; 3],
  is_together: Bool,
) {
  silence_ms = pauses.sum(pause => Int(pause))
  frames = [
    (reading_on_lead("20 C"), "reading 20 C"),
    (command_on_lead(7, 1, "heat"), "command heat"),
    (confirmation_on_lead(7, 1), "1 confirmed"),
  ]

  for wait_ms in [max(silence_ms, 1), silence_ms + 1] {
    for (bytes, effect) in frames {
      for cut in 0..bytes.size {
        var end = End.new(Settings { ..usual, wait_ms })
        _ = end.command("a")
        end.trickle(bytes[..cut])
        if is_together {
          for pause in pauses[..2] { end.update(pause, []) }
          end.update(pauses[2], bytes[cut..])
        } else {
          for pause in pauses { end.advance(pause) }
          end.trickle(bytes[cut..])
        }

        // The first byte is the zero in front of the frame.
        if cut > 1 and silence_ms >= wait_ms {
          expect end.told() == [] and end.link.counts().malformed == 1
          expect end.link.counts().dropped() == 1
          end.trickle(bytes[1..])
        }

        expect end.told() == [effect]
      }
    }
  }
}

test "only a whole wait inside a frame spoils it, and an empty fragment doesn't end the silence" {
  heat = command_on_lead(7, 1, "heat")
  var b = End.new()
  for byte in heat {
    b.advance(99)
    b.trickle([byte])
  }

  b.advance(day_ms)
  b.trickle(reading_on_lead("20 C"))
  expect b.told() == ["command heat", "reading 20 C"] and b.link.counts() == Counts {}

  b = End.new()
  b.trickle(heat[..10])
  b.advance(60)
  b.feed([])
  b.advance(40)
  expect b.link.counts() == Counts {}
  b.trickle(heat[10..])
  expect b.told() == [] and b.link.counts() == Counts { malformed: 1 }

  b.trickle(List.filled(200, u8(0xff)))
  b.advance(100)
  b.trickle(heat)
  expect b.told() == ["command heat"] and b.link.counts() == Counts { malformed: 2 }
}

test "a spoiled frame takes all up to the next zero with it, and is counted once" {
  var b = End.new()
  for _ in 0..3 {
    b.trickle([0x5a])
    for _ in 0..2 { b.advance(Int.max_value()) }
  }

  expect b.link.counts() == Counts {}
  fragment = concat([command_on_lead(7, 1, "heat")[1..], reading_on_lead("20 C")[1..]])
  b.feed(fragment)
  expect b.told() == ["reading 20 C"] and b.link.counts() == Counts { malformed: 1 }
}

test "the time that comes with a frame's first bytes isn't silence inside it" {
  heat = command_on_lead(7, 1, "heat")
  var b = End.new()
  b.update(day_ms, heat[..10])
  b.update(99, heat[10..])
  expect b.told() == ["command heat"] and b.link.counts() == Counts {}
}
