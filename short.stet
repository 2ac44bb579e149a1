// Frames for messages of 8 to 16 bytes. Such a message is its first word and its last, which may
// overlap. They fit in one vector, so nothing here branches on its size or on where its zeros are.

import arrays
import ./checksum
import ./rows { Row }

pub const min_size = 8
pub const max_size = 16

// A frame is this much longer than its message: the first code, the checksum and the delimiter.
pub const overhead = 6

// Turns the message at the start of `frame` into a frame that fills it. If the checksum has a zero,
// this changes nothing and returns false.
pub inline fn encode(edit frame: [u8]) -> Bool {
  require min_size + overhead <= frame.size <= max_size + overhead

  size = frame.size - overhead
  first = frame.load_le64(0)
  last = frame.load_le64(size - 8)
  sum = checksum.of_two_words(max_size - size, checksum.padded(first, max_size - size), last)
  if checksum.has_zero(sum) { return false }

  // The lanes of `first` that overlap `last` get wrong codes, so `last` has to be stored after it.
  (stuffed, farthest) = rows.stuff(rows.of_words(first, last), distances_to_end[size - min_size])
  frame[0] = u8(size + 1 + checksum.size) -% farthest
  frame.store_le64(1, stuffed.load_le64(0))
  frame.store_le64(1 + size - 8, stuffed.load_le64(8))
  frame.store_le32(1 + size, sum)
  frame[frame.size - 1] = 0
  true
}

// For each size, how far each byte of the two words is from the delimiter.
const distances_to_end: [Row; max_size - min_size + 1] = arrays.filled_by(extra => {
  arrays.filled_by(k => u8(checksum.size + if k < 8 { min_size + extra - k } else { 16 - k }))
})
