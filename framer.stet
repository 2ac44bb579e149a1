// Frames messages for a serial line, so that a receiver can tell where each one ends, and whether
// it arrived whole. A frame is
//
//   the message and then its checksum, stuffed by COBS so that none of their bytes is zero
//   one zero, the delimiter
//
// The checksum is the CRC-32C of "kiln" followed by the message, in four bytes, lowest first.
//
// This file has the public calls, and the spec functions that their claims are stated in. The
// decoder's work is done in feeding.stet and judging.stet.

pub module

// Every index and sum has to be proved safe, so that no bytes from the line can cause a crash.
must only panic explicitly

import masks
import ./checksum
import ./cobs
import ./delimiters { window, word_size }
import ./proofs/laws
import ./proofs/blocks
import ./rows
import ./short
import ./proofs/wire { Verdict }

part feeding, judging, proofs/decoder

pub const delimiter: u8 = 0

pub data NoRoom { needed: Int, buffer_size: Size }

NoRoom is Shown {
  fn text(self) -> Text {
    "the frame needs a buffer of {@needed} bytes, not {@buffer_size}"
  }
}

// Returns the size of the buffer that `encode` needs for a message of this size, or a shorter one.
// That's six bytes more than a message of up to 250, and one more again for each further 254.
pub fn max_frame_size(message_size: Size) -> Int {
  claim result == wire.max_frame_size(message_size)

  checked_size = message_size + checksum.size
  checked_size + cobs.max_overhead(checked_size) + 1
}

// Turns the message in buffer[..message_size] into a frame at the buffer's start, and returns the
// frame's size. The bytes from `max_frame_size(message_size)` on are left alone.
pub fn encode(edit buffer: [u8], message_size: Size) -> Size fails NoRoom {
  claim fails == (buffer.size < max_frame_size(message_size))
  claim if fails { buffer == old buffer }
  claim if fails NoRoom(refusal) {
    refusal.needed == max_frame_size(message_size) and refusal.buffer_size == buffer.size
  }

  claim if succeeds { message_size < result <= max_frame_size(message_size) }
  claim if succeeds { buffer[..result] == wire.frame((old buffer)[..message_size]) }
  claim if succeeds { buffer[result - 1] == 0 and not buffer[..result - 1].has(0) }
  claim every i in max_frame_size(message_size)..buffer.size { buffer[i] == (old buffer)[i] }
  claim never allocates
  claim never panics
  claim terminates

  proof if message_size <= buffer.size { laws.frame_has_one_zero(buffer[..message_size]) }
  short_size = message_size + short.overhead
  if short.min_size <= message_size <= short.max_size and short_size <= buffer.size {
    if short.encode(edit buffer[..short_size]) { return short_size }
  }

  needed = max_frame_size(message_size)
  if buffer.size < needed { fail NoRoom { needed, buffer_size: buffer.size } }

  encode_any(edit buffer[..needed], message_size)
}

// This is kept apart so that `encode` is small enough to become part of its caller's loop.
simd fn encode_any(edit buffer: [u8], message_size: Size) -> Size {
  require buffer.size == max_frame_size(message_size)
  claim message_size < result <= buffer.size and buffer[result - 1] == 0
  spec message = (old buffer)[..message_size]
  claim buffer[..result] == wire.frame(message)

  sum = checksum.of(buffer[..message_size])
  if rows.size <= message_size <= cobs.max_medium_size and not checksum.has_zero(sum) {
    cobs.stuff_medium(edit buffer[..buffer.size - 1], message_size)
    buffer.store_le32(1 + message_size, sum)
    buffer[buffer.size - 1] = delimiter
    proof blocks.frame_with_plain_checksum(buffer, message)
    return buffer.size
  }

  buffer.store_le32(message_size, sum)
  stuffed_size = cobs.stuff(edit buffer[..buffer.size - 1], message_size + checksum.size)
  buffer[stuffed_size] = delimiter
  stuffed_size + 1
}

// What became of the frames that a decoder has seen. Each is counted when its delimiter arrives.
pub data Counts {
  delivered: Size = 0,
  malformed: Size = 0,  // It wasn't whole blocks, or was too short to have a checksum.
  too_long: Size = 0,   // It didn't fit in the buffer, or its message was over the limit.
  bad_checksum: Size = 0,
}

pub fn Counts.dropped(self) -> Int { @malformed + @too_long + @bad_checksum }

// Every count in the package goes up by this, including a link's count of its commands. It
// overflows at 2^56, and is kept apart so that it's the only panic that's allowed. A user's claim
// may say `never panics except [framer.count_frame]`, so it has to keep this name.
internal inline fn count_frame(edit count: Size) { count += 1 }

// Finds the messages in a stream that arrives in fragments.
pub type Decoder {
  max_message_size: Size,

  // It holds the unfinished frame, still stuffed, and never grows. There's a spare window at each
  // end, so that a whole window can be copied in even if only part of it is wanted.
  buffer: List<u8>,

  filled: Size = 0,  // This stops at `too_long_size()`.
  pub readonly counts: Counts = Counts {},

  // Only proofs have these. `heard` is what has been fed, less any frame that `forget_unfinished`
  // took back, and `messages` is all that `deliver` has been given.
  pub readonly heard: ProofOnly<List<u8>> = proof_only([]),
  pub readonly messages: ProofOnly<List<List<u8>>> = proof_only([]),
} where filled + 2 * window <= buffer.size
  // So the messages and the counts depend only on the stream, and not on how it was chopped up.
  claim every pub method {
    if (old self).is_faithful() { @is_faithful() }
  }

// Makes a decoder for messages of up to this size. This is the only call that allocates.
pub fn Decoder.new(max_message_size: Size) -> Decoder {
  claim result.is_faithful() and result.heard == [] and result.limit() == max_message_size

  // The delimiter isn't stored. Its byte is for the empty block that some encoders add to a full
  // one.
  too_long_size = max_frame_size(max_message_size) + 1
  Decoder { max_message_size, buffer: List.filled(too_long_size + 2 * window, u8(0)) }
}

// Takes the stream's next bytes, and calls `deliver` with each message that they complete. The
// message is lent from the decoder's buffer, so copy it to keep it. `deliver` has to catch its own
// failures, since one that passed through here would lose the rest of the fragment.
pub fn Decoder.feed(edit self, fragment: [u8], deliver: fn([u8])) {
  claim @heard == old @heard + fragment

  // Whatever came before a delimiter, the decoder is then at the start of a frame, with all its
  // room.
  claim if fragment.last() == delimiter { @filled == 0 }
  claim @buffer.size == old @buffer.size and @max_message_size == old @max_message_size

  // A few bytes seldom complete a frame, so they're stored without the cost of a call.
  stored = if fragment.size < word_size { @store_by_bytes(fragment, 0) } else { 0 }
  proof if (old self).is_faithful() { run_is_heard(self, old self, @heard, fragment, 0, stored) }
  if stored < fragment.size { @feed_from(fragment, stored, deliver) }
  @heard = proof_only(@heard + fragment)
}

internal fn Decoder.is_in_frame(self) -> Bool { @filled > 0 }

// Carries on as if the bytes since the last delimiter had never been fed, so they aren't counted.
internal fn Decoder.forget_unfinished(edit self) {
  proof laws.unfinished_can_go(@heard, @max_message_size)
  @filled = 0
  @heard = proof_only(@heard[..@heard.size - wire.unfinished(@heard).size])
}

// From this size on, a frame is too long, whatever is in it.
inline fn Decoder.too_long_size(self) -> Size { @buffer.size - 2 * window }

// The decoder has delivered and counted just what wire.stet says that it should, for all that it
// has heard.
pub spec fn Decoder.is_faithful(self) -> Bool { @has_heard(@heard) }

spec fn Decoder.has_heard(self, stream: [u8]) -> Bool {
  verdicts = wire.verdicts(stream, @max_message_size)
  unfinished = wire.unfinished(stream)
  @messages == wire.messages(verdicts)
    and @counts.has_added(Counts {}, verdicts)
    and @too_long_size() == wire.max_frame_size(@max_message_size) + 1
    and @filled == min(unfinished.size, @too_long_size())
    and (@filled == @too_long_size() or @stored() == unfinished)
}

pub spec fn Decoder.limit(self) -> Int { @max_message_size }

spec fn Decoder.stored(self) -> [u8] { @buffer[window..window + @filled] }

// Each of these verdicts has been counted once, under its own name.
spec fn Counts.has_added(self, before: Counts, verdicts: [Verdict]) -> Bool {
  @delivered == before.delivered + verdicts.count(each => each is :message(_))
    and @malformed == before.malformed + verdicts.count(each => each is :malformed)
    and @too_long == before.too_long + verdicts.count(each => each is :too_long)
    and @bad_checksum == before.bad_checksum + verdicts.count(each => each is :bad_checksum)
}
