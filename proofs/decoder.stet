// The lemmas for feeding.stet and judging.stet, and the spec functions that no public claim needs.
part of framer

// The frame has grown by fragment[from..end], which has no delimiter.
spec fn Decoder.has_stored(self, before: Decoder, fragment: [u8], from: Int, end: Int) -> Bool {
  0 <= from <= end <= fragment.size
    and every i in from..end { fragment[i] != delimiter }
    and @filled == min(before.filled + end - from, @too_long_size())
}

// The buffer has those bytes after the ones that it had, unless the frame is now too long.
spec fn Decoder.has_kept(self, before: Decoder, fragment: [u8], from: Int, end: Int) -> Bool {
  @filled == @too_long_size()
    or is_appended(@buffer, before.buffer, before.filled, fragment, from, end)
}

// The buffer's frame is the `filled` bytes that it had before, and then fragment[from..end].
spec fn is_appended(
  buffer: [u8],
  before: [u8],
  filled: Int,
  fragment: [u8],
  from: Int,
  end: Int,
) -> Bool {
  start = window + filled
  0 <= filled
    and 0 <= from <= end <= fragment.size
    and start + end - from <= buffer.size
    and buffer.size == before.size
    and every i in window..start + end - from {
      buffer[i] == if i < start { before[i] } else { fragment[from + i - start] }
    }
}

// The decoder has counted each of these verdicts, and delivered their messages.
spec fn Decoder.has_judged(self, before: Decoder, verdicts: [Verdict]) -> Bool {
  @counts.has_added(before.counts, verdicts)
    and @messages == before.messages + wire.messages(verdicts)
}

spec fn Decoder.has_limit_of(self, other: Decoder) -> Bool {
  @buffer.size == other.buffer.size and @max_message_size == other.max_message_size
}

// The buffer has the right size, and doesn't start with a delimiter.
spec fn Decoder.is_storing(self) -> Bool {
  @too_long_size() == wire.max_frame_size(@max_message_size) + 1
    and (@filled == 0 or @filled == @too_long_size() or @buffer[window] != 0)
}

// What should become of the first `size` bytes that are stored, if a delimiter comes next.
spec fn Decoder.stored_verdicts(self, size: Size) -> [Verdict] {
  if size == 0 { return [] }
  if size >= @too_long_size() { return [:too_long] }
  [wire.verdict(@buffer[window..window + size], @max_message_size)]
}

spec fn short_verdict(opened: short.Opened, frame_size: Int) -> Verdict {
  require short.min_stuffed_size <= frame_size <= short.max_stuffed_size

  match opened {
    :message(row) => :message(row[short.max_stuffed_size - frame_size..])
    :malformed => :malformed
    :bad_checksum => :bad_checksum
  }
}

// A frame that's within the limit has the same verdict under any other limit that it's within.
proof fn short_verdict_holds(opened: short.Opened, frame: [u8], limit: Int) {
  require short.min_stuffed_size <= frame.size <= min(short.max_stuffed_size, limit + 5)
  require short.is_verdict(opened, frame)
  claim short_verdict(opened, frame.size) == wire.verdict(frame, limit)

  laws.unstuffing_shrinks(frame)
}

proof fn run_is_heard(
  after: Decoder,
  before: Decoder,
  heard: [u8],
  fragment: [u8],
  from: Int,
  end: Int,
) {
  require after.has_stored(before, fragment, from, end), after.has_kept(before, fragment, from, end)
  require before.has_heard(heard + fragment[..from])
  require after.has_judged(before, []), after.has_limit_of(before)
  claim after.has_heard(heard + fragment[..end])

  run = fragment[from..end]
  laws.run_is_kept(heard + fragment[..from], run, before.max_message_size)
}

proof fn delimiter_is_heard(after: Decoder, before: Decoder, heard: [u8], fragment: [u8], at: Int) {
  require 0 <= at < fragment.size, fragment[at] == 0, before.has_heard(heard + fragment[..at])
  require after.filled == 0, after.has_limit_of(before)
  require if before.is_storing() {
    after.has_judged(before, before.stored_verdicts(before.filled))
  }

  claim after.has_heard(heard + fragment[..at + 1])

  stream = heard + fragment[..at]
  limit = before.max_message_size
  laws.unfinished_has_no_zero(stream)
  laws.delimiter_ends_frame(stream, limit)
  prove before.is_storing()
  prove heard + fragment[..at + 1] == stream + [0]
  prove wire.verdicts(stream + [0], limit)
    == wire.verdicts(stream, limit) + before.stored_verdicts(before.filled)
}

proof fn short_frame_is_heard(
  after: Decoder,
  before: Decoder,
  heard: [u8],
  fragment: [u8],
  at: Int,
  size: Int,
  opened: short.Opened,
) {
  require short.min_stuffed_size <= size <= min(short.max_stuffed_size, before.max_message_size + 5)
  require 0 <= at, at + size < fragment.size
  require fragment[at + size] == 0, every i in at..at + size { fragment[i] != 0 }
  require short.is_verdict(opened, fragment[at..at + size])
  require before.has_heard(heard + fragment[..at]), before.filled == 0, after.filled == 0
  require after.has_limit_of(before), after.has_judged(before, [short_verdict(opened, size)])
  claim after.has_heard(heard + fragment[..at + size + 1])

  stream = heard + fragment[..at]
  frame = fragment[at..at + size]
  limit = before.max_message_size
  short_verdict_holds(opened, frame, limit)
  laws.run_is_kept(stream, frame, limit)
  laws.delimiter_ends_frame(stream + frame, limit)
}
