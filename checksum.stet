// A frame's checksum: the CRC-32C of "kiln" followed by the message.

import arrays
import crc
import hint
import cpu/simd

pub const size = 4

// Under a bare CRC-32C, four zeros would pass as the empty message, and eight 0xff bytes as a
// message of four. Real messages often begin that way, so a frame that was cut short there would be
// delivered.
const seed = crc.crc32c(0, "kiln")

// From this size on, the library's carry-less multiplication beats a word at a time.
const min_folded_size = 256

pub inline fn of(message: [u8]) -> u32 {
  if message.size >= min_folded_size { return of_long(message) }
  if message.size < 8 {
    return finish(start(message.load_le64_padded(), 8 - message.size))
  }

  padding = -message.size & 7
  var register = start(message.load_le64(0), padding)
  for at in 8 - padding..message.size - 7 by 8 {
    register = simd.crc32c(register, message.load_le64(at))
  }

  finish(register)
}

// Inlined, the library's code would be repeated in each caller, with a version for AVX-512.
fn of_long(message: [u8]) -> u32 {
  hint.no_inline()
  crc.crc32c(seed, message)
}

// How many zeros have been put in front of a message, to make it a whole number of words.
pub type Padding = Int where 0 <= it <= 8

// Puts zeros in front of a message's first word, which pushes as many of its bytes out.
pub inline fn padded(word: u64, padding: Padding) -> u64 {
  (word <<% (4 * padding)) <<% (4 * padding)  // One shift can't move all 64 bits.
}

// Returns the checksum of a message that's been padded to two words.
pub inline fn of_two_words(padding: Padding, first: u64, second: u64) -> u32 {
  finish(simd.crc32c(simd.crc32c(registers_before[padding], first), second))
}

// About one checksum in 64 has a zero byte, which has to be stuffed like the message's.
pub inline fn has_zero(sum: u32) -> Bool { (sum -% 0x0101_0101) & ~sum & 0x8080_8080 != 0 }

inline fn start(first_word: u64, padding: Padding) -> u64 {
  simd.crc32c(registers_before[padding], padded(first_word, padding))
}

// The instruction keeps its register in the low half of a word.
inline fn finish(register: u64) -> u32 { ~u32.wrap(register) }

// For each padding, the register that those zeros turn into the seed's, so that they change
// nothing.
const registers_before: [u32; 9] = arrays.filled_by(padding => undo_zero_bits(~seed, 8 * padding))

const polynomial: u32 = 0x82f6_3b78

// Runs the CRC's register backward. A step set the top bit only if it added the polynomial.
fn undo_zero_bits(register: u32, count: Size) -> u32 {
  var earlier = register
  for _ in 0..count {
    earlier = if earlier >> 31 == 1 { ((earlier ^ polynomial) <<% 1) | 1 } else { earlier <<% 1 }
  }

  earlier
}
