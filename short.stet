// Frames for messages of 8 to 16 bytes. Such a message is its first word and its last, which may
// overlap. They fit in one vector, so nothing here branches on its size or on where its zeros are.
//
// A plain `stet run` takes vector code a lane at a time, but putting this under `has_vectors()`
// wouldn't help, since the answer there is true. And in a program that adds this package, it's
// false in all but a verified build, so most users would lose the vector code.

import ./checksum
import ./proofs/laws
import ./proofs/blocks { code_for, next_zero, starts_stuffed }
import ./proofs/hops { code_from, unstuffed_byte }
import ./rows { Row, Twins }
import ./proofs/wire

part proofs/short

pub const min_size = 8
pub const max_size = 16
const size_count = max_size - min_size + 1

// A frame is this much longer than its message: the first code, the checksum and the delimiter.
pub const overhead = 6

// Turns the message at the start of `frame` into a frame that fills it. If the checksum has a zero,
// this changes nothing and returns false.
pub inline fn encode(edit frame: [u8]) -> Bool {
  require min_size + overhead <= frame.size <= max_size + overhead
  spec message = (old frame)[..old frame.size - overhead]
  claim frame == if result { wire.frame(message) } else { old frame }

  size = frame.size - overhead
  first = frame.load_le64(0)
  last = frame.load_le64(size - 8)
  proof word_has_bytes(frame, 0)
  padded = rows.of_words(checksum.padded(first, max_size - size), last)
  prove every k in 0..16 {
    padded[k] == if k < 16 - size { 0 } else { message[k - (16 - size)] }
  }

  prove padded[16 - size..] == message
  sum = checksum.of_row(max_size - size, padded)
  if checksum.has_zero(sum) { return false }

  // The lanes of `first` that overlap `last` get wrong codes, so `last` has to be stored after it.
  words = rows.of_words(first, last)
  (stuffed, farthest) = rows.stuff(words, distances_to_end[size - min_size])
  proof farthest_zeros(message, words, distances_to_end[size - min_size])
  frame[0] = u8(size + 1 + checksum.size) -% farthest
  frame.store_le64(1, stuffed.load_le64(0))
  frame.store_le64(1 + size - 8, stuffed.load_le64(8))
  frame.store_le32(1 + size, sum)
  frame[frame.size - 1] = 0
  prove starts_stuffed(frame, message, 4)
  proof blocks.frame_with_plain_checksum(frame, message)
  true
}

// For each size, how far each byte of the two words is from the delimiter.
const distances_to_end: [Row; size_count] = all_distances_to_end()

fn all_distances_to_end() -> [Row; size_count] {
  var all = [[u8(0); rows.size]; size_count]
  for size in min_size..=max_size {
    all[size - min_size] =
      rows.row_of(k => u8(checksum.size + if k < 8 { size - k } else { 16 - k }))
  }

  all
}

// A message is in the last lanes of its row.
pub type Opened = message(Row) | malformed | bad_checksum

pub spec fn is_verdict(opened: Opened, frame: [u8]) -> Bool {
  verdict = wire.verdict(frame, max_size)
  match opened {
    :message(row) => verdict == :message(row[min(max_size, max(0, max_size + 5 - frame.size))..])
    :malformed => verdict is :malformed
    :bad_checksum => verdict is :bad_checksum
  }
}

// Unstuffs and checks a frame that has no delimiter.
pub inline fn open(frame: [u8]) -> Opened {
  require min_size <= message_size(frame.size) <= max_size
  claim frame[0] == 0 or is_verdict(result, frame)

  size = message_size(frame.size)
  layout = layouts[size - min_size]
  words = rows.twins(rows.of_words(frame.load_le64(1), frame.load_le64(1 + size - 8)))
  entry = rows.advanced(layout.first_code_place, [frame[0]; 2 * rows.size])
  aligned = rows.shuffled(words, layout.sources)
  proof word_has_bytes(frame, 1)
  proof word_has_bytes(frame, 1 + size - 8)
  proof message_is_aligned(frame, words, aligned)
  (message, exit) = rows.unstuff(aligned, entry)

  var sum = frame.load_le32(1 + size)
  spec first_code_at = Int(exit[0]) - rows.end_place
  proof if frame[0] != 0 { frame_is_opened(frame, aligned, message, first_code_at) }
  if exit[0] != rows.end_place + checksum.size {
    sum = unstuffed_checksum(sum, Int(exit[0]) - rows.end_place) else return :malformed
  }

  proof if frame[0] != 0 {
    laws.verdict_follows_checksum(frame, message[max_size - size..], sum, max_size)
  }

  if sum != checksum.of_row(max_size - size, message) { return :bad_checksum }

  :message(message)
}

// The size of the message in a frame that has no delimiter and no full block.
pub inline fn message_size(frame_size: Size) -> Int { frame_size - 1 - checksum.size }

// Follows the codes from one of the checksum's bytes, or returns none if they miss its end.
inline fn unstuffed_checksum(stuffed: u32, first_code_at: Int) -> u32? {
  spec bytes = wire.bytes_of(stuffed)
  claim (result is not none) == ends_exactly(bytes, first_code_at)
  claim if result is some(sum) { wire.bytes_of(sum) == unstuffed_four(bytes, first_code_at) }

  var sum = stuffed, at = first_code_at
  while 0 <= at < checksum.size {
    invariant at == first_code_at
      or (0 <= first_code_at <= at and code_from(bytes, first_code_at, min(at, 4)) == at)
    invariant every k in 0..4 {
      wire.bytes_of(sum)[k]
        == if first_code_at <= k < at { unstuffed_byte(bytes, first_code_at, k) } else { bytes[k] }
    }

    proof code_is_cleared(sum, at)
    prove every limit in at..5 {
      code_from(bytes, first_code_at, limit) == code_from(bytes, at, limit)
    }

    prove every limit in at + 1..min(at + bytes[at], 4) + 1 {
      code_from(bytes, at, limit) == at + bytes[at]
    }

    code = (sum >> (8 * at)) & 0xff
    if code == 0 { return none }
    sum ^= code << (8 * at)
    at += code
  }

  if at == checksum.size { sum } else { none }
}

// How a message of some size is put at the end of a row, after zeros, as its checksum needs it.
type Layout {
  sources: Twins,           // The byte of the two words that each lane takes, or `end_place`.
  first_code_place: Twins,  // This is just before the message, and may be before the row.
}

const layouts: [Layout; size_count] = all_layouts()

fn all_layouts() -> [Layout; size_count] {
  var all = [layout_of(0); size_count]
  for size in min_size..=max_size { all[size - min_size] = layout_of(max_size - size) }
  all
}

fn layout_of(padding: checksum.Padding) -> Layout {
  sources = rows.row_of(k => {
    if k < padding { return rows.end_place }
    u8(if k < 8 { k - padding } else { k })
  })

  Layout {
    sources: rows.twins(sources),
    first_code_place: [u8(rows.first_place + padding - 1); 2 * rows.size],
  }
}
