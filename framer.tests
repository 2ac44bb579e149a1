import codec
import crc
import random
import ./plain { Piece, run_of }

// The buffer has no more room than `max_frame_size` asks for.
fn frame_of(message: [u8]) -> List<u8> {
  var buffer = copy message
  buffer.grow_to(max_frame_size(message.size), 0xee)
  size = encode(edit buffer, message.size)
  copy buffer[..size]
}

test "the format, with checksums that were worked out elsewhere" {
  expect frame_of([]) == [5, 0x25, 0x96, 0x0f, 0x85, 0]

  // This checksum is 3c 19 00 5d, and its zero is stuffed like the message's.
  expect frame_of([0x11, 0, 0x22]) == [2, 0x11, 4, 0x22, 0x3c, 0x19, 2, 0x5d, 0]
}

test "the plain checksum gives CRC-32C's published check value" {
  expect plain.crc32c("123456789") == 0xe306_9283
}

test "encoding matches the plain version" (pieces: List<Piece>) {
  message = plain.bytes_of(pieces)
  expect frame_of(message) == plain.frame(message)
}

test "encoding a short message matches the plain version, wherever its zeros are" (
  zeros: u64,
  seed: Int,
) {
  for size in 0..=70 {
    message = plain.with_zeros(size, zeros, seed)
    expect frame_of(message) == plain.frame(message)
  }
}

// Returns a message for each place in the checksum, whose checksum has a zero there.
fn messages_with_zeros_in_checksums(size: Size) -> List<List<u8>> {
  List.filled_by(4, place => {
    var seed = 0
    loop {
      message = plain.with_zeros(size, u64(seed), seed)
      if crc.crc32c(0, concat(["kiln", message])).le_bytes()[place] == 0 { return message }
      seed += 1
    }
  })
}

test "a zero in each place of the checksum is stuffed and unstuffed" {
  for size in [7, 8, 9, 12, 15, 16, 17, 40] {
    for message in messages_with_zeros_in_checksums(size) {
      expect frame_of(message) == plain.frame(message)
      expect receive(frame_of(message).repeat(4), size).messages == List.filled(4, message)
    }
  }
}

test "the spare room is six bytes, and one more for each further block" {
  expect [0, 250, 251, 504, 505].map(size => max_frame_size(size) - size) == [6, 6, 7, 7, 8]
}

test "a buffer that's too small is refused, and left as it was" {
  var buffer = run_of(8)
  expect encode(edit buffer, 3) fails NoRoom { needed: 9, buffer_size: 8 }
  expect encode(edit buffer, 100) fails NoRoom { needed: 106, buffer_size: 8 }
  expect buffer == run_of(8)
}

test "a refusal says how large a buffer the frame needs" {
  var buffer = run_of(8)
  _ = encode(edit buffer, 3) catch refusal {
    expect "{refusal}" == "the frame needs a buffer of 9 bytes, not 8"
    return
  }

  panic("the buffer was accepted")
}

test "the rest of a large buffer is left alone" {
  for size in [0, 10, 250, 251, 600] {
    var buffer = run_of(700)
    _ = encode(edit buffer, size)
    expect buffer[max_frame_size(size)..] == run_of(700)[max_frame_size(size)..]
  }
}

data Received { messages: List<List<u8>>, counts: Counts }

// Feeds a new decoder each fragment in turn.
fn receive_fragments(fragments: [[u8]], limit: Size) -> Received {
  var decoder = Decoder.new(limit), messages = List<List<u8>>()
  for fragment in fragments {
    decoder.feed(fragment, message => messages.push(copy message))
  }

  Received { messages, counts: decoder.counts }
}

// The stream arrives in fragments of the given sizes, and then all that's left.
fn receive(stream: [u8], limit: Size, fragment_sizes: [u8] = []) -> Received {
  var fragments = List<[u8]>(), rest = stream
  for size in fragment_sizes {
    fragment = rest.first_items(size)
    fragments.push(fragment)
    rest = rest[fragment.size..]
  }

  fragments.push(rest)
  receive_fragments(fragments, limit)
}

fn dropped(counts: Counts) -> Received { Received { messages: [], counts } }

test "a clean line gives back every message, however it's chopped" (
  contents: List<List<Piece>>,
  fragment_sizes: List<u8>,
) {
  messages = contents.map(pieces => plain.bytes_of(pieces))
  stream = messages.flat_map(message => frame_of(message))
  longest = messages.map(message => message.size).max() else 0
  expected = Received { messages, counts: Counts { delivered: messages.size } }
  expect receive(stream, longest, fragment_sizes) == expected
}

test "a message at the limit gets through a byte at a time, and a longer one doesn't" {
  for limit in [0, 1, 7, 8, 15, 16, 27, 28, 29, 249, 250, 251, 252, 503, 504, 505] {
    for bytes in [run_of(limit + 1), List.filled(limit + 1, u8(0))] {
      stream = frame_of(bytes) + frame_of(bytes[..limit])
      received = receive(stream, limit, List.filled(stream.size, u8(1)))
      expect received.messages == [copy bytes[..limit]]
      expect received.counts == Counts { delivered: 1, too_long: 1 }
    }
  }
}

test "each kind of bad frame is dropped and counted" {
  expect receive([9, 1, 2, 3, 4, 5, 0], 8) == dropped(Counts { malformed: 1 })
  expect receive([4, 1, 2, 3, 0], 8) == dropped(Counts { malformed: 1 })
  expect receive([6, 1, 2, 3, 4, 5, 0], 8) == dropped(Counts { bad_checksum: 1 })
  expect receive(concat([run_of(5000), [0]]), 8) == dropped(Counts { too_long: 1 })
  expect Counts { delivered: 8, malformed: 1, too_long: 2, bad_checksum: 4 }.dropped() == 7
}

test "a frame with several faults is counted once, under the first that applies" {
  expect receive(List.filled(14, u8(0xff)) + [0], 8) == dropped(Counts { malformed: 1 })
  expect receive(List.filled(15, u8(0xff)) + [0], 8) == dropped(Counts { too_long: 1 })
  expect receive(concat([[0x0e], "A".repeat(13), [0]]), 8) == dropped(Counts { too_long: 1 })
  expect receive(concat([[0x0d], "A".repeat(12), [0]]), 8) == dropped(Counts { bad_checksum: 1 })
}

test "an idle line and an unfinished frame aren't counted" {
  expect receive([0, 0, 0, 3, 1], 8) == dropped(Counts {})
}

test "a frame of the largest size may end with an empty block" {
  frame = frame_of(run_of(250))
  expect frame[0] == 255
  expect receive(concat([frame[..255], [1, 0]]), 250).messages == [run_of(250)]
}

type Damage = flip(at: u16, bits: u8) | lose(at: u16) | insert(at: u16, byte: u8) | cut(at: u16)
type Traffic = intact(List<Piece>) | damaged(List<Piece>, Damage) | noise(List<Piece>) | idle

fn damaged(take frame: List<u8>, damage: Damage) -> List<u8> {
  match damage {
    :flip(at, bits) => frame[at % frame.size] ^= bits
    :lose(at) => _ = frame.remove(at % frame.size)
    :insert(at, byte) => frame.insert(at % frame.size, byte)
    :cut(at) => frame.truncate(at % frame.size)
  }

  frame
}

fn stream_of(traffic: [Traffic]) -> List<u8> {
  traffic.flat_map(item => match item {
    :intact(pieces) => frame_of(plain.bytes_of(pieces))
    :damaged(pieces, damage) => damaged(frame_of(plain.bytes_of(pieces)), damage)
    :noise(pieces) => plain.bytes_of(pieces)
    :idle => List.filled(1, delimiter)
  })
}

type Limit = Int where 0 <= it <= 800

fn plainly_received(stream: [u8], limit: Size) -> Received {
  verdicts = plain.verdicts(stream, limit)
  messages = verdicts.filter_map(v => if v is :message(message) { copy message } else { none })
  counts = Counts {
    delivered: messages.size,
    malformed: verdicts.count(v => v is :malformed),
    too_long: verdicts.count(v => v is :too_long),
    bad_checksum: verdicts.count(v => v is :bad_checksum),
  }

  Received { messages, counts }
}

test "a noisy line matches the plain version, however it's chopped" (
  traffic: List<Traffic>,
  limit: Limit,
  fragment_sizes: List<u8>,
) {
  stream = stream_of(traffic)
  expect receive(stream, limit, fragment_sizes) == plainly_received(stream, limit)
}

// Returns 40 frames, mostly of about the size that fits a row. A few are damaged, often by a byte
// that's small enough to be a code.
fn busy_stream(edit rng: random.Rng) -> List<u8> {
  var stream = List<u8>()
  for _ in 0..40 {
    size = if rng.chance(0.8) { 6 + rng.below(13) } else { rng.below(100) }
    zeros = if rng.chance(0.5) { rng.next() & rng.next() } else { rng.next() | rng.next() }
    var frame = plain.frame(plain.with_zeros(size, zeros, rng.below(1000)))
    if rng.chance(0.2) {
      frame[rng.below(frame.size)] = u8(rng.below(if rng.chance(0.7) { 24 } else { 256 }))
    }

    stream.extend(frame)
  }

  stream
}

test "a busy line of short frames matches the plain version, however it's chopped" (seed: Int) {
  var rng = random.new(seed)
  stream = busy_stream(edit rng)
  limit = if rng.chance(0.5) { rng.below(20) } else { 100 }
  largest_fragment = if rng.chance(0.5) { 70 } else { 255 }
  fragment_sizes = List.filled_by(30, _ => u8(rng.below(largest_fragment + 1)))
  expect receive(stream, limit, fragment_sizes) == plainly_received(stream, limit)
}

test "a long frame gets through in fragments of each size, unless it's too long" {
  message = plain.with_zeros(700, 0x8001, 1)
  stream = concat([plain.frame(message + [7, 7, 7]), plain.frame(message)])
  for size in [1, 7, 8, 9, 16, 31, 32, 33, 64, 255, 256, 288, 289, 800] {
    expect receive_fragments(stream.chunks(size).list(), message.size)
      == Received { messages: [message], counts: Counts { delivered: 1, too_long: 1 } }
  }
}

// This crosses the edges of windows, and the sizes below which a fragment goes by words and bytes.
test "a stream that's cut at each place gives the same messages" {
  messages = [16, 8, 60, 12, 3, 9].map(size => plain.with_zeros(size, 0x2409, size))
  stream = messages.flat_map(message => plain.frame(message))
  for cut in 0..=stream.size {
    expect receive(stream, 60, [u8(cut)]) == Received { messages, counts: Counts { delivered: 6 } }
  }
}

test "the first intact frame after a delimiter gets through" (
  traffic: List<Traffic>,
  pieces: List<Piece>,
  fragment_sizes: List<u8>,
) {
  message = plain.bytes_of(pieces)
  noise = concat([stream_of(traffic), [delimiter]])
  before = receive(noise, message.size)
  after = receive(noise + frame_of(message), message.size, fragment_sizes)
  expect after.messages == before.messages + [message]
  expect after.counts.dropped() == before.counts.dropped()
}

test "no change to one byte of these frames delivers a message that wasn't sent" {
  for message in [copy "fire to 1222".bytes, List.filled(9, u8(0)), List.filled(9, u8(255))] {
    frame = frame_of(message)
    for at in 0..frame.size {
      for bits in 1..=255 {
        stream = concat([damaged(frame, :flip(u16(at), u8(bits))), [delimiter]])
        received = receive(stream, 16)
        expect received.messages.is_empty() and received.counts.dropped() > 0
      }
    }
  }
}

test "README.md's limit: one wrong code byte can make another message's frame" {
  var frame =
    codec.from_hex("010103782301024106016301010208024102ff01010100") else panic("it's hex")
  expect receive(frame, 32).messages.map(message => codec.hex(message))
    == ["0000782300004100016301010200024102"]
  frame[0] = 0x0b
  expect receive(frame, 32).messages.map(message => codec.hex(message))
    == ["0103782301024106016300000008004100"]
}

test "one byte, repeated, never passes as a message and its checksum" {
  for byte in 0..=255 {
    for size in 1..=16 {
      stream = concat([plain.stuff(List.filled(size, u8(byte))), [delimiter]])
      expect receive(stream, 16).counts.dropped() == 1
    }
  }
}

// The sizes are far beyond where any path begins, and the faults are at both ends and in between.
test "a large frame that's damaged is dropped once, and the next gets through" {
  message = plain.with_zeros(each(300, 2001, 5000, 70_000), each(0, 0x8001, ~u64(0)), 1)
  frame = frame_of(message)
  size = frame.size - 1
  for at in [0, 1, size / 2, size - 5, size - 4, size - 1] {
    flipped = concat([frame[..at], [frame[at] % 255 + 1], frame[at + 1..]])
    shortened = concat([frame[..at], frame[at + 1..]])
    lengthened = concat([frame[..at], [0x41], frame[at..]])
    for bad in [flipped, shortened, lengthened] {
      received = receive(bad + frame, message.size, [200, 3, 31])
      expect received.messages == [message]
      expect received.counts.dropped() == 1
    }
  }
}

test "a large frame whose only fault is its checksum is counted as that" {
  message = plain.with_zeros(each(2001, 70_000), each(0, 0x8001), 1)
  sum = plain.crc32c(concat(["kiln", message]))
  for place in 0..4 {
    wrong_sum = sum ^ (u32(1) << (8 * place))
    stream = concat([plain.stuff(concat([message, wrong_sum.le_bytes()])), [delimiter]])
    expect receive(stream, message.size) == dropped(Counts { bad_checksum: 1 })
  }
}

// The rest try every size across the limits where the code changes paths. test/optimized.sh runs
// them on the real vector instructions too.

// No zeros, nothing else, and zeros that are frequent, clustered or rare.
const zero_patterns: [u64] = [0, ~u64(0), 0x5a5a_9631_0c48_a5c3, 0xff, 1 << 63]

// A fragment goes by bytes below 8, by words below 32, and by a search after 288.
const edge_fragment_sizes: [Size] = [1, 7, 8, 9, 31, 32, 33, 288, 289, 4000]

fn is_received_plainly(stream: [u8], limit: Size) -> Bool {
  expected = plainly_received(stream, limit)
  edge_fragment_sizes.all(size => receive_fragments(stream.chunks(size).list(), limit) == expected)
}

test "each size matches the plain version, under the limit, at it and over it" {
  zeros = each(zero_patterns)
  for size in 0..=530 {
    message = plain.with_zeros(size, zeros, size)
    frame = plain.frame(message)
    expect frame_of(message) == frame

    // The second frame starts in the middle of a fragment, where a short one is opened in place.
    for limit in max(size - 1, 0)..=size + 1 { expect is_received_plainly(frame + frame, limit) }
  }
}

test "each size matches the plain version, with a zero in its checksum" {
  for size in 2..=80 {
    for message in messages_with_zeros_in_checksums(size) {
      expect frame_of(message) == plain.frame(message)
      expect is_received_plainly(plain.frame(message).repeat(3), size)
    }
  }
}

test "each length of run among frequent zeros matches the plain version" {
  before = each(0, 1, 15, 16, 17, 90)
  for run in 0..=290 {
    message = concat([plain.with_zeros(before, 0x9249, 1), run_of(run), List.filled(run % 40, 0)])
    expect frame_of(message) == plain.frame(message)
    expect receive(plain.frame(message), message.size).messages == [message]
  }
}

test "a changed byte in each place matches the plain version, on both sides of each limit" {
  size = each(7, 8, 9, 15, 16, 17, 75, 76, 250, 251)
  frame = plain.frame(plain.with_zeros(size, each(zero_patterns), 1))
  for at in 0..frame.size {
    var stream = List<u8>()
    for byte in [0, 1, frame[at] -% 1, frame[at] +% 1, 0x90, 0xff] {
      stream.extend(concat([frame[..at], [byte], frame[at + 1..]]))
    }

    expect is_received_plainly(stream + frame, size)
  }
}
