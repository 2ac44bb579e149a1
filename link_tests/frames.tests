// The bytes that a link writes, and what it makes of those that arrive.
import codec
import ../link { Counts, Settings }
import ../plain
import ./ends { End, command_on_lead, reading_on_lead, usual }

test "a link writes README.md's bytes, which were worked out elsewhere" {
  var a = End.new(), b = End.new()
  a.reading("1222 C")
  expect codec.hex(a.written()) == "000cf531323232204320c778b800"
  _ = a.command("hold")
  expect codec.hex(a.log.written) == "0003f6070101020101010101010109686f6c644008befa00"
  b.trickle(a.written())
  expect codec.hex(b.written()) == "0003f70701010201010101010101057bba5db600"
}

test "a reading of 8 bytes takes 16 on the lead, and is handed over" (message: [u8; 8]) {
  var a = End.new(), b = End.new()
  a.reading(message)
  bytes = a.written()
  expect bytes == reading_on_lead(message) and bytes.size == 16
  b.trickle(bytes)
  expect b.told() == ["reading {message.utf8_lossy()}"] and b.written() == []
}

test "damaged frames and strays are counted under their own names" {
  var b = End.new(), flipped = reading_on_lead("1222 C")
  flipped[3] ^= 1
  b.trickle(flipped)
  b.trickle([0x5a, 0x17, 0, 0x5a, 0])
  for stray in ["", "1222 C", "x".repeat(45)] { b.trickle(plain.frame(stray)) }
  b.trickle(plain.frame("x".repeat(46)).repeat(4))
  expect b.told() == [] and b.written() == []
  expect b.link.counts() == Counts { bad_checksum: 1, malformed: 2, strays: 3, too_long: 4 }
  expect b.link.counts().dropped() == 7
}

test "crackle on an idle lead doesn't spoil the next frame, and a stray is only counted" {
  var a = End.new(), b = End.new()
  crackle: [u8] = [0x5a, 0x17]
  a.reading("1222 C")
  b.trickle(concat([crackle, a.written()]))
  _ = a.command("hold")
  b.trickle(concat([crackle, a.written()]))
  a.trickle(concat([crackle, b.written()]))
  expect b.told() == ["reading 1222 C", "command hold"] and a.told() == ["1 confirmed"]
  expect b.link.counts() == Counts { malformed: 2 } and a.link.counts() == Counts { malformed: 1 }

  b.trickle(plain.frame([]))
  expect b.told() == [] and b.written() == []
  expect b.link.counts() == Counts { malformed: 2, strays: 1 }
}

test "README.md's limit: a logged command can be obeyed after damage, but not if it's in hex" {
  heat = command_on_lead(7, 1, "heat")
  expect told_after_shorts(heat, [3, 26]) == ["command heat"]

  hex = codec.hex(heat)
  last = reading_on_lead(hex).size - 1
  for first in 1..last {
    for second in first..last { expect told_after_shorts(hex, [first, second]) == [] }
  }
}

// Sends a reading over a lead that shorts the bytes at these places to zero.
fn told_after_shorts(message: [u8], places: [Int]) -> List<Text> {
  var a = End.new(Settings { ..usual, max_message_size: message.size })
  var b = End.new(Settings { ..usual, max_message_size: message.size })
  a.reading(message)
  var bytes = a.written()
  for place in places { bytes[place] = 0 }
  b.trickle(bytes)
  b.told()
}
