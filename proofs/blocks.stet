// Describes stuffing a byte at a time, which is how the code's loops and vectors see it.
import ./laws
import ./wire { stuffed }

// Where the first zero from `from` on is, or the size if there's none.
pub spec fn next_zero(bytes: [u8], from: Int) -> Int {
  require 0 <= from <= bytes.size
  decreases bytes.size - from
  claim from <= result <= bytes.size and (result == bytes.size or bytes[result] == 0)
  claim every i in from..result { bytes[i] != 0 }

  if from == bytes.size or bytes[from] == 0 { from } else { next_zero(bytes, from + 1) }
}

// What takes the place of bytes[at], where -1 is the place of the first code.
pub spec fn stuffed_byte(bytes: [u8], at: Int) -> Int {
  require -1 <= at < bytes.size

  if at >= 0 and bytes[at] != 0 { bytes[at] } else { min(next_zero(bytes, at + 1) - at, 255) }
}

// Until a block could be full, each byte just moves up by one.
pub proof fn stuffed_at(bytes: [u8], at: Int) {
  decreases bytes.size
  require -1 <= at < min(bytes.size, 254)
  claim at + 1 < stuffed(bytes).size and stuffed(bytes)[at + 1] == stuffed_byte(bytes, at)
  claim if at >= 0 and bytes[at] == 0 { stuffed(bytes)[at + 1..] == stuffed(bytes[at + 1..]) }

  first = bytes.find_or_end(0)
  if at >= first {
    rest = bytes[first + 1..]
    stuffed_at(rest, at - first - 1)
  }
}

// The code of the block that starts at `from`, if `tail_size` more bytes follow that aren't zero.
pub spec fn code_for(bytes: [u8], from: Int, tail_size: Int) -> Int {
  require 0 <= from <= bytes.size

  end = next_zero(bytes, from)
  (if end == bytes.size { end + tail_size } else { end }) - from + 1
}

// `out` starts with the stuffed bytes, if `tail_size` more follow them that aren't zero.
pub spec fn starts_stuffed(out: [u8], bytes: [u8], tail_size: Int) -> Bool {
  bytes.size < out.size and out[0] == code_for(bytes, 0, tail_size) and every i in 0..bytes.size {
    Int(out[i + 1]) == if bytes[i] == 0 { code_for(bytes, i + 1, tail_size) } else { bytes[i] }
  }
}

pub proof fn stuffed_with_tail(out: [u8], bytes: [u8], tail: [u8]) {
  require bytes.size + tail.size <= 254, every byte in tail { byte != 0 }
  require starts_stuffed(out, bytes, tail.size)
  claim out[..bytes.size + 1] + tail == stuffed(bytes + tail)

  all = bytes + tail
  whole = out[..bytes.size + 1] + tail
  laws.stuffing_removes_zeros(all)

  prove every i in 0..all.size + 1 { whole[i] == stuffed(all)[i] } by { stuffed_at(all, i - 1) }
}

// A checksum that has no zero is sent as it is.
pub proof fn frame_with_plain_checksum(out: [u8], message: [u8]) {
  spec sum = wire.checksum_bytes(message)

  require message.size <= 250, out.size == message.size + 6, every k in 0..4 { sum[k] != 0 }
  require starts_stuffed(out, message, 4)
  require out[message.size + 1..message.size + 5] == sum, out[message.size + 5] == 0

  claim out == wire.frame(message)

  stuffed_with_tail(out, message, sum)
}
