// Frames messages for a serial line, so that a receiver can tell where each one ends, and whether
// it arrived whole. A frame is
//
//   the message and then its checksum, stuffed by COBS so that none of their bytes is zero
//   one zero, the delimiter
//
// The checksum is the CRC-32C of "kiln" followed by the message, in four bytes, lowest first.

pub module

// Every index and sum has to be proved safe, so that no bytes from the line can cause a crash.
must only panic explicitly

import crc
import ./cobs

pub const delimiter: u8 = 0

const checksum_size = 4

// Under a bare CRC-32C, four zeros would pass as the empty message, and eight 0xff bytes as a
// message of four. Real messages often begin that way, so a frame that was cut short there would be
// delivered.
const checksum_seed = crc.crc32c(0, "kiln")

pub data NoRoom { needed: Int, buffer_size: Size }

NoRoom is Shown {
  fn text(self) -> Text {
    "the frame needs a buffer of {@needed} bytes, not {@buffer_size}"
  }
}

// Returns the size of the buffer that `encode` needs for a message of this size, or a shorter one.
// That's six bytes more than a message of up to 250, and one more again for each further 254.
pub fn max_frame_size(message_size: Size) -> Int {
  checked_size = message_size + checksum_size
  checked_size + cobs.max_overhead(checked_size) + 1
}

// Turns the message in buffer[..message_size] into a frame at the buffer's start, and returns the
// frame's size. The bytes from `max_frame_size(message_size)` on are left alone.
pub fn encode(edit buffer: [u8], message_size: Size) -> Size fails NoRoom {
  claim fails == (buffer.size < max_frame_size(message_size))
  claim if fails { buffer == old buffer }
  claim if succeeds { message_size < result <= max_frame_size(message_size) }
  claim if succeeds { buffer[result - 1] == 0 }
  claim every i in max_frame_size(message_size)..buffer.size { buffer[i] == (old buffer)[i] }
  claim never allocates
  claim terminates
  tested claim if succeeds { not buffer[..result - 1].has(0) }

  needed = max_frame_size(message_size)
  if buffer.size < needed { fail NoRoom { needed, buffer_size: buffer.size } }

  buffer.store_le32(message_size, checksum(buffer[..message_size]))
  stuffed_size = cobs.stuff(edit buffer[..needed - 1], message_size + checksum_size)
  buffer[stuffed_size] = delimiter
  stuffed_size + 1
}

fn checksum(message: [u8]) -> u32 { crc.crc32c(checksum_seed, message) }
