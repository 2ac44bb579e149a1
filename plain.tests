// Slow, obvious versions of what the package does, and inputs to compare them on. Nothing here
// calls the package's code, so that one slip can't change both.

import random

pub fn stuff(bytes: [u8]) -> List<u8> {
  var blocks: List<List<u8>> = [[]]
  for byte in bytes {
    if blocks[blocks.size - 1].size == 254 { blocks.push([]) }
    if byte == 0 { blocks.push([]) } else { blocks[blocks.size - 1].push(byte) }
  }

  blocks.flat_map(block => concat([[u8(block.size + 1)], block]))
}

pub fn unstuff(stuffed: [u8]) -> List<u8>? {
  if stuffed.is_empty() { return none }

  var bytes = List<u8>(), rest = stuffed
  while rest.first() is some(code) {
    bytes.extend(try rest.slice(1, code))
    rest = rest[code..]
    if code != 255 and not rest.is_empty() { bytes.push(0) }
  }

  bytes
}

pub fn crc32c(bytes: [u8]) -> u32 {
  var register = ~u32(0)
  for byte in bytes {
    register ^= u32(byte)
    for _ in 0..8 {
      register = (register >> 1) ^ (if register & 1 == 1 { 0x82f6_3b78 } else { 0 })
    }
  }

  ~register
}

fn with_checksum(message: [u8]) -> List<u8> {
  concat([message, crc32c(concat(["kiln", message])).le_bytes()])
}

pub fn frame(message: [u8]) -> List<u8> { concat([stuff(with_checksum(message)), [0]]) }

pub type Verdict = message(List<u8>) | malformed | too_long | bad_checksum

// Says what a receiver should make of each frame that the stream completes.
pub fn verdicts(stream: [u8], limit: Size) -> List<Verdict> {
  frames = stream.split(0).list()
  frames[..frames.size - 1].filter(frame => not frame.is_empty()).map(frame => judge(frame, limit))
}

fn judge(stuffed: [u8], limit: Size) -> Verdict {
  if stuffed.size > limit + 5 + (limit + 4).ceil_div(254) { return :too_long }
  bytes = unstuff(stuffed) else return :malformed
  if bytes.size < 4 { return :malformed }
  message = bytes[..bytes.size - 4]
  if message.size > limit { return :too_long }
  if bytes == with_checksum(message) { :message(copy message) } else { :bad_checksum }
}

// Generated bytes seldom have a run that fills a block, so tests build their inputs from pieces.
pub type Piece = zero | byte(u8) | short_run(u8) | almost_full_run

pub fn bytes_of(pieces: [Piece]) -> List<u8> {
  pieces.flat_map(piece => match piece {
    :zero => List.filled(1, u8(0))
    :byte(byte) => List.filled(1, byte)
    :short_run(size) => run_of(size % 16)
    :almost_full_run => run_of(253)
  })
}

// Returns 1, 2, 3 and so on, skipping zero.
pub fn run_of(size: Size) -> List<u8> { List.filled_by(size, i => u8(i % 255 + 1)) }

// Returns random bytes that are zero just where `zeros` has a bit, which repeats after 64.
pub fn with_zeros(size: Size, zeros: u64, seed: Int) -> List<u8> {
  var rng = random.new(seed)
  List.filled_by(size, i => if (zeros >> (i % 64)) & 1 == 1 { 0 } else { u8(1 + rng.below(255)) })
}
