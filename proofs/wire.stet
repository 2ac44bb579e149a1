// The wire format, and what a receiver should make of any stream. This is never compiled. The
// package's claims say that its code does just this, and laws.stet proves the promises that follow.
// It shares no function or constant with that code, so that one slip can't change both.

import crc

// The size of the block that these bytes start with. It ends at a zero, or when it's full.
pub spec fn run(bytes: [u8]) -> Int { min(bytes.find_or_end(0), 254) }

// Each block follows a code, which is one more than its size. The zero that ended it is left out.
pub spec fn stuffed(bytes: [u8]) -> [u8] {
  decreases bytes.size

  size = run(bytes)
  block = [u8(size + 1)] + bytes[..size]
  if size == bytes.size { return block }
  block + stuffed(bytes[if size == 254 { size } else { size + 1 }..])
}

// This is none unless the codes lead exactly to the end.
pub spec fn unstuffed(blocks: [u8]) -> List<u8>? {
  decreases blocks.size

  if blocks.size == 0 { return none }
  code = Int(blocks[0])
  if code == 0 or code > blocks.size { return none }
  if code == blocks.size { return blocks[1..] }
  rest = unstuffed(blocks[code..]) else return none
  if code == 255 { blocks[1..code] + rest } else { blocks[1..code] + [0] + rest }
}

pub spec fn checksum(message: [u8]) -> u32 { crc.crc32c_of(0, "kiln".bytes + message) }

pub spec fn bytes_of(sum: u32) -> [u8] {
  [u8.wrap(sum), u8.wrap(sum >> 8), u8.wrap(sum >> 16), u8.wrap(sum >> 24)]
}

pub spec fn checksum_bytes(message: [u8]) -> [u8] { bytes_of(checksum(message)) }

pub spec fn frame(message: [u8]) -> [u8] { stuffed(message + checksum_bytes(message)) + [0] }

// The largest frame for a message of this size, including its delimiter.
pub spec fn max_frame_size(message_size: Int) -> Int {
  message_size + 5 + (message_size + 4 + 253) / 254
}

pub spec type Verdict = message(List<u8>) | malformed | too_long | bad_checksum

// What becomes of the bytes between two delimiters, if a message may have up to `limit` bytes.
pub spec fn verdict(blocks: [u8], limit: Int) -> Verdict {
  if blocks.size > max_frame_size(limit) { return :too_long }
  bytes = unstuffed(blocks) else return :malformed
  if bytes.size < 4 { return :malformed }
  message = bytes[..bytes.size - 4]
  if message.size > limit { return :too_long }
  if bytes[message.size..] == checksum_bytes(message) { :message(message) } else { :bad_checksum }
}

// One verdict for each frame that the stream completes. Zeros in a row are an idle line.
pub spec fn verdicts(stream: [u8], limit: Int) -> [Verdict] {
  decreases stream.size

  end = stream.find_or_end(0)
  if end == stream.size { return [] }
  later = verdicts(stream[end + 1..], limit)
  if end == 0 { later } else { [verdict(stream[..end], limit)] + later }
}

// What follows the stream's last delimiter.
pub spec fn unfinished(stream: [u8]) -> [u8] {
  decreases stream.size

  end = stream.find_or_end(0)
  if end == stream.size { stream } else { unfinished(stream[end + 1..]) }
}

// The messages among these verdicts.
pub spec fn messages(all: [Verdict]) -> [List<u8>] {
  all.flat_map(each => if each is :message(message) { [message] } else { [] })
}
