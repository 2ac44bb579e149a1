import ./plain { Piece, run_of }

// The buffer has no more room than `max_frame_size` asks for.
fn frame_of(message: [u8]) -> List<u8> {
  var buffer = copy message
  buffer.grow_to(max_frame_size(message.size), 0xee)
  size = encode(edit buffer, message.size)
  copy buffer[..size]
}

test "the format, with checksums that were worked out elsewhere" {
  expect frame_of([]) == [5, 0x25, 0x96, 0x0f, 0x85, 0]

  // This checksum is 3c 19 00 5d, and its zero is stuffed like the message's.
  expect frame_of([0x11, 0, 0x22]) == [2, 0x11, 4, 0x22, 0x3c, 0x19, 2, 0x5d, 0]
}

test "the plain checksum gives CRC-32C's published check value" {
  expect plain.crc32c("123456789") == 0xe306_9283
}

test "encoding matches the plain version" (pieces: List<Piece>) {
  message = plain.bytes_of(pieces)
  expect frame_of(message) == plain.frame(message)
}

test "the spare room is six bytes, and one more for each further block" {
  expect [0, 250, 251, 504, 505].map(size => max_frame_size(size) - size) == [6, 6, 7, 7, 8]
}

test "a buffer that's too small is refused, and left as it was" {
  var buffer = run_of(8)
  expect encode(edit buffer, 3) fails NoRoom { needed: 9, buffer_size: 8 }
  expect encode(edit buffer, 100) fails NoRoom { needed: 106, buffer_size: 8 }
  expect buffer == run_of(8)
}

test "the rest of a large buffer is left alone" {
  for size in [0, 10, 250, 251, 600] {
    var buffer = run_of(700)
    _ = encode(edit buffer, size)
    expect buffer[max_frame_size(size)..] == run_of(700)[max_frame_size(size)..]
  }
}
