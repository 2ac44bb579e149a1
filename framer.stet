// Frames messages for a serial line, so that a receiver can tell where each one ends, and whether
// it arrived whole. A frame is
//
//   the message and then its checksum, stuffed by COBS so that none of their bytes is zero
//   one zero, the delimiter
//
// The checksum is the CRC-32C of "kiln" followed by the message, in four bytes, lowest first.

pub module

// Every index and sum has to be proved safe, so that no bytes from the line can cause a crash.
must only panic explicitly

import ./checksum
import ./cobs
import ./rows
import ./short

pub const delimiter: u8 = 0

pub data NoRoom { needed: Int, buffer_size: Size }

NoRoom is Shown {
  fn text(self) -> Text {
    "the frame needs a buffer of {@needed} bytes, not {@buffer_size}"
  }
}

// Returns the size of the buffer that `encode` needs for a message of this size, or a shorter one.
// That's six bytes more than a message of up to 250, and one more again for each further 254.
pub fn max_frame_size(message_size: Size) -> Int {
  checked_size = message_size + checksum.size
  checked_size + cobs.max_overhead(checked_size) + 1
}

// Turns the message in buffer[..message_size] into a frame at the buffer's start, and returns the
// frame's size. The bytes from `max_frame_size(message_size)` on are left alone.
pub fn encode(edit buffer: [u8], message_size: Size) -> Size fails NoRoom {
  claim fails == (buffer.size < max_frame_size(message_size))
  claim if fails { buffer == old buffer }
  claim if succeeds { message_size < result <= max_frame_size(message_size) }
  claim if succeeds { buffer[result - 1] == 0 }
  claim every i in max_frame_size(message_size)..buffer.size { buffer[i] == (old buffer)[i] }
  claim never allocates
  claim terminates
  tested claim if succeeds { not buffer[..result - 1].has(0) }

  short_size = message_size + short.overhead
  if short.min_size <= message_size <= short.max_size and short_size <= buffer.size {
    if short.encode(edit buffer[..short_size]) { return short_size }
  }

  needed = max_frame_size(message_size)
  if buffer.size < needed { fail NoRoom { needed, buffer_size: buffer.size } }

  encode_any(edit buffer[..needed], message_size)
}

// This is kept apart so that `encode` is small enough to become part of its caller's loop.
simd fn encode_any(edit buffer: [u8], message_size: Size) -> Size {
  require buffer.size == max_frame_size(message_size)
  claim message_size < result <= buffer.size and buffer[result - 1] == 0

  sum = checksum.of(buffer[..message_size])
  if rows.size <= message_size <= cobs.max_medium_size and not checksum.has_zero(sum) {
    cobs.stuff_medium(edit buffer[..buffer.size - 1], message_size)
    buffer.store_le32(1 + message_size, sum)
    buffer[buffer.size - 1] = delimiter
    return buffer.size
  }

  buffer.store_le32(message_size, sum)
  stuffed_size = cobs.stuff(edit buffer[..buffer.size - 1], message_size + checksum.size)
  buffer[stuffed_size] = delimiter
  stuffed_size + 1
}

// What became of the frames that a decoder has seen. Each is counted when its delimiter arrives.
pub data Counts {
  delivered: Size = 0,
  malformed: Size = 0,  // It wasn't whole blocks, or was too short to have a checksum.
  too_long: Size = 0,   // It didn't fit in the buffer, or its message was over the limit.
  bad_checksum: Size = 0,
}

pub fn Counts.dropped(self) -> Int { @malformed + @too_long + @bad_checksum }

// Finds the messages in a stream that arrives in fragments.
pub type Decoder {
  max_message_size: Size,
  buffer: List<u8>,  // It holds the unfinished frame, still stuffed, and never grows.
  filled: Size = 0,
  has_overflowed: Bool = false,
  pub readonly counts: Counts = Counts {},
} where filled <= buffer.size

// Makes a decoder for messages of up to this size. This is the only call that allocates.
pub fn Decoder.new(max_message_size: Size) -> Decoder {
  // The delimiter isn't stored. Its byte is for the empty block that some encoders add to a full
  // one.
  Decoder { max_message_size, buffer: List.filled(max_frame_size(max_message_size), u8(0)) }
}

// Takes the stream's next bytes, and calls `deliver` with each message that they complete. The
// message is lent from the decoder's buffer, so copy it to keep it. `deliver` has to catch its own
// failures, since one that passed through here would lose the rest of the fragment.
pub fn Decoder.feed(edit self, fragment: [u8], deliver: fn([u8])) {
  // Whatever came before a delimiter, the decoder is then at the start of a frame, with all its
  // room.
  claim if fragment.last() == delimiter { @filled == 0 and not @has_overflowed }
  claim @buffer.size == old @buffer.size and @max_message_size == old @max_message_size

  var rest = fragment
  loop {
    end = rest.find_or_end(delimiter)
    @store(rest[..end])
    if end == rest.size { return }
    if @end_frame() is some(size) { deliver(@buffer[1..1 + size]) }
    rest = rest[end + 1..]
  }
}

inline fn Decoder.store(edit self, bytes: [u8]) {
  if bytes.size > @buffer.size - @filled {
    @has_overflowed = true
  } else {
    @buffer[@filled..@filled + bytes.size].copy_from(bytes)
    @filled += bytes.size
  }
}

// Counts the stored frame, and makes ready for the next. If the frame is good, this returns the
// size of its message, which starts at buffer[1].
inline fn Decoder.end_frame(edit self) -> Size? {
  stuffed_size = replace(edit @filled, 0)
  if replace(edit @has_overflowed, false) {
    @counts.too_long += 1
    return none
  }

  if stuffed_size == 0 { return none }  // Zeros in a row are an idle line.

  match open(edit @buffer[..stuffed_size], @max_message_size) {
    :message(size) => {
      @counts.delivered += 1
      return size
    }
    :malformed => @counts.malformed += 1
    :too_long => @counts.too_long += 1
    :bad_checksum => @counts.bad_checksum += 1
  }

  none
}

type Opened = message(Size) | malformed | too_long | bad_checksum

// Unstuffs and checks a frame that has no delimiter. Its message is left at frame[1].
inline fn open(edit frame: [u8], max_message_size: Size) -> Opened {
  checked_size = cobs.unstuff(edit frame) else return :malformed
  size = Size.of(checked_size - checksum.size) else return :malformed
  if size > max_message_size { return :too_long }
  if frame.load_le32(1 + size) != checksum.of(frame[1..1 + size]) { return :bad_checksum }
  :message(size)
}
