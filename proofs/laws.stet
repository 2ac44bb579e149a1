// What follows from the format in wire.stet, for messages and streams of any size.
import crc
import ./wire { frame, stuffed, unfinished, unstuffed, verdict, verdicts }

// A frame has no zero but its last byte, and fits in the room that's calculated for it.
pub proof fn frame_has_one_zero(message: [u8]) {
  claim frame(message).find_or_end(0) == frame(message).size - 1
  claim message.size < frame(message).size <= wire.max_frame_size(message.size)

  stuffing_removes_zeros(message + wire.checksum_bytes(message))
}

pub proof fn stuffing_removes_zeros(bytes: [u8]) {
  decreases bytes.size
  claim every byte in stuffed(bytes) { byte != 0 }
  claim bytes.size < stuffed(bytes).size <= bytes.size + max(1, (bytes.size + 253) / 254)

  size = wire.run(bytes)
  if size < bytes.size {
    stuffing_removes_zeros(bytes[if size == 254 { size } else { size + 1 }..])
  }
}

pub proof fn unstuffing_undoes_stuffing(bytes: [u8]) {
  decreases bytes.size
  claim unstuffed(stuffed(bytes)) == some(bytes)

  size = wire.run(bytes)
  if size < bytes.size {
    rest = bytes[if size == 254 { size } else { size + 1 }..]
    unstuffing_undoes_stuffing(rest)
  }
}

// A frame is accepted, and gives back its message.
pub proof fn frame_is_accepted(message: [u8], limit: Int) {
  require message.size <= limit
  claim verdicts(frame(message), limit) == [:message(message)]
  claim unfinished(frame(message)) == []

  bytes = message + wire.checksum_bytes(message)
  frame_has_one_zero(message)
  unstuffing_undoes_stuffing(bytes)
}

// All that the earlier part of a stream passes on to the later is its unfinished frame.
pub proof fn stream_splits(earlier: [u8], later: [u8], limit: Int) {
  decreases earlier.size
  claim verdicts(earlier + later, limit)
    == verdicts(earlier, limit) + verdicts(unfinished(earlier) + later, limit)
  claim unfinished(earlier + later) == unfinished(unfinished(earlier) + later)

  end = earlier.find_or_end(0)
  if end < earlier.size { stream_splits(earlier[end + 1..], later, limit) }
}

pub proof fn unfinished_has_no_zero(stream: [u8]) {
  claim every byte in unfinished(stream) { byte != 0 }
}

// Taking a stream's unfinished frame away changes none of its verdicts.
pub proof fn unfinished_can_go(stream: [u8], limit: Int) {
  decreases stream.size

  spec size = stream.size - unfinished(stream).size
  claim 0 <= size
    and verdicts(stream[..size], limit) == verdicts(stream, limit)
    and unfinished(stream[..size]) == []

  end = stream.find_or_end(0)
  if end < stream.size { unfinished_can_go(stream[end + 1..], limit) }
}

// A byte that isn't a delimiter only lengthens the unfinished frame.
pub proof fn run_is_kept(stream: [u8], run: [u8], limit: Int) {
  require every byte in run { byte != 0 }
  claim verdicts(stream + run, limit) == verdicts(stream, limit)
  claim unfinished(stream + run) == unfinished(stream) + run
}

// A delimiter gives the unfinished frame one verdict, and leaves nothing of it.
pub proof fn delimiter_ends_frame(stream: [u8], limit: Int) {
  spec last = unfinished(stream)
  claim verdicts(stream + [0], limit)
    == verdicts(stream, limit) + if last.size == 0 { [] } else { [verdict(last, limit)] }
  claim unfinished(stream + [0]) == []
}

// Whatever came before a delimiter has no effect on what comes after it.
pub proof fn delimiter_resets(before: [u8], after: [u8], limit: Int) {
  claim verdicts(before + [0] + after, limit)
    == verdicts(before + [0], limit) + verdicts(after, limit)

  delimiter_ends_frame(before, limit)
  stream_splits(before + [0], after, limit)
}

// The first intact frame after a delimiter gets through, whatever comes before it and after it.
pub proof fn intact_frame_gets_through(noise: [u8], message: [u8], later: [u8], limit: Int) {
  require message.size <= limit
  claim verdicts(noise + [0] + (frame(message) + later), limit)
    == verdicts(noise + [0], limit) + [:message(message)] + verdicts(later, limit)

  delimiter_resets(noise, frame(message) + later, limit)
  frame_is_accepted(message, limit)
  stream_splits(frame(message), later, limit)
}

// On a clean line, every message comes out as it went in, once and in order, and nothing is
// dropped.
pub proof fn clean_line_loses_nothing(sent: [List<u8>], limit: Int) {
  decreases sent.size
  require every message in sent { message.size <= limit }

  spec stream = sent.flat_map(message => frame(message))
  claim wire.messages(verdicts(stream, limit)) == sent
  claim every each in verdicts(stream, limit) { each is :message(_) }

  if sent.size > 0 {
    rest = sent[1..].flat_map(message => frame(message))
    clean_line_loses_nothing(sent[1..], limit)
    frame_is_accepted(sent[0], limit)
    stream_splits(frame(sent[0]), rest, limit)
    prove stream == frame(sent[0]) + rest
  }
}

// Nothing is delivered unless its whole frame arrived, byte for byte. The only other spelling has
// an empty block at the end.
pub proof fn only_whole_frames_pass(blocks: [u8], limit: Int) {
  require every byte in blocks { byte != 0 }
  claim if verdict(blocks, limit) is :message(message) {
    message.size <= limit
      and (blocks + [0] == frame(message)
        or blocks == frame(message)[..frame(message).size - 1] + [1])
  }

  stuffing_undoes_unstuffing(blocks)
}

proof fn stuffing_undoes_unstuffing(blocks: [u8]) {
  decreases blocks.size
  require every byte in blocks { byte != 0 }
  claim if unstuffed(blocks) is some(bytes) {
    blocks == stuffed(bytes) or (bytes.size > 0 and blocks == stuffed(bytes) + [1])
  }

  if unstuffed(blocks) is some(bytes) {
    code = Int(blocks[0])
    if code < blocks.size { stuffing_undoes_unstuffing(blocks[code..]) }
  }
}

// One wrong byte in a message or in its checksum is always caught, however long the message is.
pub proof fn wrong_byte_is_caught(message: [u8], at: Int, byte: u8, blocks: [u8], limit: Int) {
  spec sent = message + wire.checksum_bytes(message)

  require 0 <= at < sent.size, byte != sent[at]
  require unstuffed(blocks) == some(sent.with_item_at(at, byte))

  claim verdict(blocks, limit) is :bad_checksum | :too_long

  if at < message.size {
    crc.crc32c_shows_change(0, "kiln".bytes + message, 4 + at, byte)
  }
}

// There's just one verdict for each delimiter that follows some other byte.
pub proof fn each_frame_counts_once(stream: [u8], limit: Int) {
  decreases stream.size
  claim verdicts(stream, limit).size == frame_count(stream)

  if stream.size > 0 {
    before = stream[..stream.size - 1]
    each_frame_counts_once(before, limit)
  }
}

// How many delimiters follow a byte that isn't one.
pub spec fn frame_count(stream: [u8]) -> Int {
  decreases stream.size

  if stream.size < 2 { return 0 }
  ends_frame = stream[stream.size - 1] == 0 and stream[stream.size - 2] != 0
  frame_count(stream[..stream.size - 1]) + if ends_frame { 1 } else { 0 }
}

// Once a frame is whole blocks and within the limit, its checksum decides.
pub proof fn verdict_follows_checksum(blocks: [u8], message: [u8], sum: u32, limit: Int) {
  require blocks.size <= wire.max_frame_size(limit), message.size <= limit
  require unstuffed(blocks) == some(message + wire.bytes_of(sum))
  claim verdict(blocks, limit)
    == if sum == wire.checksum(message) { :message(message) } else { :bad_checksum }

  bytes = message + wire.bytes_of(sum)
  prove bytes[..message.size] == message and bytes[message.size..] == wire.bytes_of(sum)
}

pub proof fn unstuffing_shrinks(blocks: [u8]) {
  claim if unstuffed(blocks) is some(bytes) { bytes.size < blocks.size }
}

pub proof fn verdicts_add_up(all: [wire.Verdict]) {
  claim wire.messages(all).size == all.count(each => each is :message(_))
  claim all.size
    == all.count(each => each is :message(_))
      + all.count(each => each is :malformed)
      + all.count(each => each is :too_long)
      + all.count(each => each is :bad_checksum)
}
