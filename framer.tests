import ./plain { Piece, run_of }

// The buffer has no more room than `max_frame_size` asks for.
fn frame_of(message: [u8]) -> List<u8> {
  var buffer = copy message
  buffer.grow_to(max_frame_size(message.size), 0xee)
  size = encode(edit buffer, message.size)
  copy buffer[..size]
}

test "the format, with checksums that were worked out elsewhere" {
  expect frame_of([]) == [5, 0x25, 0x96, 0x0f, 0x85, 0]

  // This checksum is 3c 19 00 5d, and its zero is stuffed like the message's.
  expect frame_of([0x11, 0, 0x22]) == [2, 0x11, 4, 0x22, 0x3c, 0x19, 2, 0x5d, 0]
}

test "the plain checksum gives CRC-32C's published check value" {
  expect plain.crc32c("123456789") == 0xe306_9283
}

test "encoding matches the plain version" (pieces: List<Piece>) {
  message = plain.bytes_of(pieces)
  expect frame_of(message) == plain.frame(message)
}

test "the spare room is six bytes, and one more for each further block" {
  expect [0, 250, 251, 504, 505].map(size => max_frame_size(size) - size) == [6, 6, 7, 7, 8]
}

test "a buffer that's too small is refused, and left as it was" {
  var buffer = run_of(8)
  expect encode(edit buffer, 3) fails NoRoom { needed: 9, buffer_size: 8 }
  expect encode(edit buffer, 100) fails NoRoom { needed: 106, buffer_size: 8 }
  expect buffer == run_of(8)
}

test "the rest of a large buffer is left alone" {
  for size in [0, 10, 250, 251, 600] {
    var buffer = run_of(700)
    _ = encode(edit buffer, size)
    expect buffer[max_frame_size(size)..] == run_of(700)[max_frame_size(size)..]
  }
}

data Received { messages: List<List<u8>>, counts: Counts }

// Feeds a new decoder fragments of the given sizes, and then all that's left.
fn receive(stream: [u8], limit: Size, fragment_sizes: [u8] = []) -> Received {
  var decoder = Decoder.new(limit), messages = List<List<u8>>(), rest = stream
  for size in fragment_sizes {
    fragment = rest.first_items(size)
    decoder.feed(fragment, message => messages.push(copy message))
    rest = rest[fragment.size..]
  }

  decoder.feed(rest, message => messages.push(copy message))
  Received { messages, counts: decoder.counts }
}

fn dropped(counts: Counts) -> Received { Received { messages: [], counts } }

test "a clean line gives back every message, however it's chopped" (
  contents: List<List<Piece>>,
  fragment_sizes: List<u8>,
) {
  messages = contents.map(pieces => plain.bytes_of(pieces))
  stream = messages.flat_map(message => frame_of(message))
  longest = messages.map(message => message.size).max() else 0
  expected = Received { messages, counts: Counts { delivered: messages.size } }
  expect receive(stream, longest, fragment_sizes) == expected
}

test "a message at the limit gets through a byte at a time, and a longer one doesn't" {
  for limit in [0, 1, 27, 28, 29, 249, 250, 251, 252, 503, 504, 505] {
    for bytes in [run_of(limit + 1), List.filled(limit + 1, u8(0))] {
      stream = frame_of(bytes) + frame_of(bytes[..limit])
      received = receive(stream, limit, List.filled(stream.size, u8(1)))
      expect received.messages == [copy bytes[..limit]]
      expect received.counts == Counts { delivered: 1, too_long: 1 }
    }
  }
}

test "each kind of bad frame is dropped and counted" {
  expect receive([9, 1, 2, 3, 4, 5, 0], 8) == dropped(Counts { malformed: 1 })
  expect receive([4, 1, 2, 3, 0], 8) == dropped(Counts { malformed: 1 })
  expect receive([6, 1, 2, 3, 4, 5, 0], 8) == dropped(Counts { bad_checksum: 1 })
  expect receive(concat([run_of(5000), [0]]), 8) == dropped(Counts { too_long: 1 })
  expect Counts { delivered: 8, malformed: 1, too_long: 2, bad_checksum: 4 }.dropped() == 7
}

test "an idle line and an unfinished frame aren't counted" {
  expect receive([0, 0, 0, 3, 1], 8) == dropped(Counts {})
}

test "a frame of the largest size may end with an empty block" {
  frame = frame_of(run_of(250))
  expect frame[0] == 255
  expect receive(concat([frame[..255], [1, 0]]), 250).messages == [run_of(250)]
}
