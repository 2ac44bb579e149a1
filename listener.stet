// A link's decoder, which is also told the time. It takes a long silence inside a frame for damage,
// since a frame that was cut short could otherwise be finished by any later zero.

must only panic explicitly

import ./framer { Decoder, count_frame }
import ./link { Milliseconds }

pub type Listener {
  pub readonly decoder: Decoder,
  pub readonly wait_ms: Milliseconds,

  // How much more silence would spoil an unfinished frame.
  pub readonly wait_left_ms: Milliseconds,

  // The rest of a spoiled frame is skipped, and never reaches the decoder.
  pub readonly is_skipping: Bool = false,
  pub readonly spoiled: Size = 0,
}
  claim @decoder.is_faithful() and @wait_left_ms <= @wait_ms

pub fn Listener.new(max_packet_size: Size, wait_ms: Milliseconds) -> Listener {
  Listener { decoder: Decoder.new(max_packet_size), wait_ms, wait_left_ms: wait_ms }
}

pub fn Listener.feed(edit self, fragment: [u8], deliver: fn([u8])) {
  if fragment.is_empty() { return }

  @wait_left_ms = @wait_ms
  var start: Size = 0
  if @is_skipping {
    start = fragment.find(framer.delimiter) else return
    count_frame(edit @spoiled)
    @is_skipping = false
  }

  @decoder.feed(fragment[start..], deliver)
}

pub fn Listener.advance(edit self, elapsed_ms: Milliseconds) {
  if elapsed_ms < @wait_left_ms {
    @wait_left_ms -= elapsed_ms
  } else if @decoder.is_in_frame() {
    @decoder.forget_unfinished()
    @is_skipping = true
  }
}
