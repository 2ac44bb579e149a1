// Frames messages of 16 MB, which have tens of thousands of full blocks, or millions of empty ones.
// Each is sent intact, and then with one byte changed at its start, its middle and its end.
import framer { Decoder }
import random

const message_size = 16 << 20

fn main() {
  var rng = random.new(1), decoder = Decoder.new(message_size)
  no_zeros = List.filled(message_size, u8(7))
  for message in [no_zeros, List.filled(message_size, u8(0)), rng.bytes(message_size)] {
    var buffer = copy message
    buffer.grow_to(framer.max_frame_size(message_size), 0)
    frame_size = framer.encode(edit buffer, message_size)
    send(edit decoder, buffer[..frame_size], message)
    for at in [1, frame_size / 2, frame_size - 2] {
      byte = buffer[at]
      buffer[at] = byte % 255 + 1
      send(edit decoder, buffer[..frame_size], message)
      buffer[at] = byte
    }
  }

  if decoder.counts.delivered != 3 { panic("a message was lost, or a damaged frame got through") }
  if decoder.counts.dropped() != 9 { panic("a damaged frame wasn't counted once") }
}

fn send(edit decoder: Decoder, frame: [u8], message: [u8]) {
  for fragment in frame.chunks(4093) {
    decoder.feed(fragment, received => if received != message { panic("the message changed") })
  }
}
