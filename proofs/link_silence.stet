// Proves what a silence does to a real Listener, whatever that has heard before.
import ./laws
import ../link { Milliseconds }
import ../listener { Listener }
import ./wire

// After a whole wait of silence, what's delivered owes nothing to any earlier byte. If a frame was
// unfinished, all up to the next zero goes with it, and it's counted when that zero arrives.
pub fn hear_after_long_silence(
  edit end: Listener,
  pauses: [Milliseconds],
  stream: [u8],
  fragment_sizes: [Size],
  edit messages: List<List<u8>>,
) {
  proved require pauses.sum() >= end.wait_ms > 0, messages == end.decoder.messages
  spec was_in_frame = is_in_frame(old end)
  spec start = if was_in_frame { stream.find_or_end(0) } else { 0 }
  spec limit = (old end).decoder.limit()
  claim messages == old messages + wire.messages(wire.verdicts(stream[start..], limit))
  claim end.spoiled == (old end).spoiled + if was_in_frame and start < stream.size { 1 } else { 0 }

  pass_silence(edit end, pauses)
  spec silent = end
  var at: Size = 0
  for size in fragment_sizes {
    invariant at <= stream.size and has_heard_since(end, silent, stream, at)
    invariant messages == end.decoder.messages

    next = min(at + size, stream.size)
    feed_and_collect(edit end, stream[at..next], edit messages)
    at = next
  }

  feed_and_collect(edit end, stream[at..], edit messages)
  prove end.decoder.heard == silent.decoder.heard + stream[start..]
  proof laws.stream_splits(silent.decoder.heard, stream[start..], limit)
}

// Less than a whole wait since the last byte spoils nothing.
pub fn pause_after_bytes(edit end: Listener, fragment: [u8], pauses: [Milliseconds]) {
  proved require fragment.size > 0, pauses.sum() < end.wait_ms
  claim has_heard_since(end, old end, fragment, fragment.size)

  end.feed(fragment, _ => {})
  pass_silence(edit end, pauses)
}

// An empty fragment follows each pause, and doesn't end the silence.
fn pass_silence(edit end: Listener, pauses: [Milliseconds]) {
  claim has_waited(end, old end, pauses)

  for done, pause in pauses {
    invariant has_waited(end, old end, pauses[..done])

    end.advance(pause)
    end.feed([], _ => {})
  }
}

fn feed_and_collect(edit end: Listener, fragment: [u8], edit messages: List<List<u8>>) {
  proved require messages == end.decoder.messages
  claim messages == end.decoder.messages
  claim has_heard_since(end, old end, fragment, fragment.size)

  end.feed(fragment, message => messages.push(copy message))
}

spec fn is_in_frame(end: Listener) -> Bool {
  end.is_skipping or wire.unfinished(end.decoder.heard).size > 0
}

spec fn has_waited(end: Listener, before: Listener, pauses: [Milliseconds]) -> Bool {
  end.decoder.messages == before.decoder.messages
    and end.decoder.limit() == before.decoder.limit()
    and end.wait_ms == before.wait_ms
    and end.spoiled == before.spoiled
    and if pauses.size == 0 or pauses.sum() < before.wait_left_ms {
      end.wait_left_ms == before.wait_left_ms - pauses.sum()
        and end.decoder.heard == before.decoder.heard
        and end.is_skipping == before.is_skipping
    } else {
      wire.unfinished(end.decoder.heard) == [] and end.is_skipping == is_in_frame(before)
    }
}

// The decoder has been given stream[..at], but for the rest of a spoiled frame.
spec fn has_heard_since(end: Listener, before: Listener, stream: [u8], at: Int) -> Bool {
  start = if before.is_skipping { stream.find_or_end(0) } else { 0 }
  0 <= at <= stream.size
    and end.decoder.heard == before.decoder.heard + stream[min(start, at)..at]
    and end.decoder.limit() == before.decoder.limit()
    and end.wait_ms == before.wait_ms
    and end.is_skipping == (before.is_skipping and at <= start)
    and end.spoiled == before.spoiled + if before.is_skipping and start < at { 1 } else { 0 }
}
