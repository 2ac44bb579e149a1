// A frame's checksum: the CRC-32C of "kiln" followed by the message.

import crc
import ./rows
import ./proofs/wire

part proofs/checksum

pub const size = 4

// Under a bare CRC-32C, four zeros would pass as the empty message, and eight 0xff bytes as a
// message of four. Real messages often begin that way, so a frame that was cut short there would be
// delivered.
const seed = crc.crc32c(0, "kiln")

pub fn of(message: [u8]) -> u32 {
  claim result == wire.checksum(message) by { seed_stands_for_prefix(message) }

  crc.crc32c(seed, message)
}

// How many zeros have been put in front of a message, to fill a row.
pub type Padding = Int where 0 <= it <= 8

// Puts zeros in front of a message's first word, which pushes as many of its bytes out.
pub inline fn padded(word: u64, padding: Padding) -> u64 {
  claim every k in 0..8 {
    rows.byte_of(result, k) == if k < padding { 0 } else { rows.byte_of(word, k - padding) }
  }

  (word <<% (4 * padding)) <<% (4 * padding)  // One shift can't move all 64 bits.
}

// Returns the checksum of a message that's been padded to 16 bytes. With one size for all such
// messages, the library's branches are always predicted.
pub inline fn of_row(padding: Padding, row: [u8; 16]) -> u32 {
  claim if every k in 0..padding { row[k] == 0 } { result == wire.checksum(row[padding..]) } by {
    padding_changes_nothing(padding, row)
  }

  crc.crc32c(seeds[padding], row)
}

// About one checksum in 64 has a zero byte, which has to be stuffed like the message's.
pub inline fn has_zero(sum: u32) -> Bool {
  claim result == any k in 0..4 { u8.wrap(sum >> (8 * k)) == 0 }

  (sum -% 0x0101_0101) & ~sum & 0x8080_8080 != 0
}

// For each padding, the checksum that those zeros turn into the seed, so that they change nothing.
const seeds: [u32; 9] = all_seeds()

fn all_seeds() -> [u32; 9] {
  var all = [seed; 9]
  for padding in 0..9 { all[padding] = ~undo_zero_bits(~seed, 8 * padding) }
  all
}

const polynomial: u32 = 0x82f6_3b78

// Runs the CRC's register backward. A step set the top bit only if it added the polynomial.
fn undo_zero_bits(register: u32, count: Size) -> u32 {
  var earlier = register
  for _ in 0..count {
    earlier = if earlier >> 31 == 1 { ((earlier ^ polynomial) <<% 1) | 1 } else { earlier <<% 1 }
  }

  earlier
}
