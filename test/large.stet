// Frames messages of 16 MB, which have tens of thousands of full blocks, or millions of empty ones.
import framer { Counts, Decoder }
import random

const message_size = 16 << 20

fn main() {
  var rng = random.new(1), decoder = Decoder.new(message_size)
  no_zeros = List.filled(message_size, u8(7))
  for message in [no_zeros, List.filled(message_size, u8(0)), rng.bytes(message_size)] {
    var buffer = copy message
    buffer.grow_to(framer.max_frame_size(message_size), 0)
    frame_size = framer.encode(edit buffer, message_size)
    for fragment in buffer[..frame_size].chunks(4093) {
      decoder.feed(fragment, received => if received != message { panic("the message changed") })
    }
  }

  if decoder.counts != (Counts { delivered: 3 }) { panic("a message was lost") }
}
