// What a Decoder does with a whole frame: it checks it, counts it, and delivers it if it's good.
part of framer

inline fn Decoder.is_short(self, frame_size: Size) -> Bool {
  short.min_size <= short.message_size(frame_size) <= min(short.max_size, @max_message_size)
}

// Counts the stored frame, delivers its message if it's good, and makes ready for the next.
inline fn Decoder.end_stored_frame(edit self, deliver: fn([u8])) {
  claim @filled == 0
  claim if (old self).is_storing() {
    @has_judged(old self, (old self).stored_verdicts(old @filled))
  }

  size = replace(edit @filled, 0)
  if @is_short(size) {
    opened = short.open(@buffer[window..window + size])
    proof if (old self).is_storing() {
      short_verdict_holds(opened, (old self).stored(), @max_message_size)
    }

    @end_short_frame(opened, size, deliver)
  } else if @end_other_frame(size) is some(message_size) {
    hand_over(@buffer[window + 1..window + 1 + message_size], deliver, edit @messages)
  }
}

inline fn Decoder.end_short_frame(
  edit self,
  opened: short.Opened,
  frame_size: Size,
  deliver: fn([u8]),
) {
  require @is_short(frame_size)
  claim @has_judged(old self, [short_verdict(opened, frame_size)])

  match opened {
    :message(row) => {
      count_frame(edit @counts.delivered)
      rows.store(edit @buffer, 0, row)
      start = rows.size - short.message_size(frame_size)
      hand_over(@buffer[start..rows.size], deliver, edit @messages)
    }
    :malformed => count_frame(edit @counts.malformed)
    :bad_checksum => count_frame(edit @counts.bad_checksum)
  }
}

// A claim can't name a call of `deliver`, so those here go by this record. proofs/framing.stet
// shows that the two agree.
inline fn hand_over(message: [u8], deliver: fn([u8]), edit messages: ProofOnly<List<List<u8>>>) {
  claim messages == old messages + [message]

  messages = proof_only(messages + [message])
  deliver(message)
}

// Counts a stored frame. If it's good, this returns the size of its message, which starts one byte
// after the frame did.
simd fn Decoder.end_other_frame(edit self, frame_size: Size) -> Size? {
  claim if result is some(size) { size < frame_size < @too_long_size() }
  spec verdicts = (old self).stored_verdicts(frame_size)
  claim if @too_long_size() == wire.max_frame_size(@max_message_size) + 1 {
    @counts.has_added(old @counts, verdicts)
      and wire.messages(verdicts)
        == if result is some(size) { [@buffer[window + 1..window + 1 + size]] } else { [] }
  }

  if frame_size == 0 { return none }  // Zeros in a row are an idle line.
  if frame_size >= @too_long_size() {
    count_frame(edit @counts.too_long)
    return none
  }

  match judge_in_place(edit @buffer[window..window + frame_size], @max_message_size) {
    :message(size) => {
      count_frame(edit @counts.delivered)
      return size
    }
    :malformed => count_frame(edit @counts.malformed)
    :too_long => count_frame(edit @counts.too_long)
    :bad_checksum => count_frame(edit @counts.bad_checksum)
  }

  none
}

// This is a Verdict of wire.stet, but with only the size of its message.
type Judgment = message(Size) | malformed | too_long | bad_checksum

// Unstuffs and checks a frame that has no delimiter. Its message is left at frame[1].
inline fn judge_in_place(edit frame: [u8], max_message_size: Size) -> Judgment {
  spec verdict = wire.verdict(old frame, max_message_size)
  claim if result is :message(size) { size < frame.size }
  claim if frame.size <= wire.max_frame_size(max_message_size) {
    match result {
      :message(size) => verdict == :message(frame[1..1 + size])
      :malformed => verdict is :malformed
      :too_long => verdict is :too_long
      :bad_checksum => verdict is :bad_checksum
    }
  }

  checked_size = cobs.unstuff(edit frame) else return :malformed
  size = Size.of(checked_size - checksum.size) else return :malformed
  if size > max_message_size { return :too_long }

  if frame.load_le32(1 + size) != checksum.of(frame[1..1 + size]) { return :bad_checksum }
  :message(size)
}
