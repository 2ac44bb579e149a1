# framer
Tells a program where each message begins and ends on a noisy serial line, such as a pottery kiln's lead. It appends a checksum, removes every zero by consistent-overhead byte stuffing (COBS), and ends the frame with a zero. Encoding happens in your buffer, and the decoder takes whatever fragments arrive. Neither allocates for a frame.

Add the package with `stet add PATH/TO/THIS/FOLDER kiln/framer`, and then:

```stet
import kiln/framer { Decoder }

const max_message_size = 32

fn main() {
  // Write a message at the start of a buffer that has room for its frame.
  var buffer = List.filled(framer.max_frame_size(max_message_size), u8(0))
  message = "1222 C"
  buffer[..message.size].copy_from(message)
  frame_size = framer.encode(edit buffer, message.size)

  // Some noise arrives, and then the frame in two fragments.
  var decoder = Decoder.new(max_message_size)
  noise: [u8] = [0x5a, 0x17, 0]
  for fragment in [noise, buffer[..4], buffer[4..frame_size]] {
    decoder.feed(fragment, received => Console.print(received.utf8_lossy()))  // 1222 C
  }

  Console.print("{decoder.counts.dropped()} dropped")  // 1 dropped
}
```

| Call | What it does |
|-|-|
| `max_frame_size(message_size)` | The buffer size that `encode` needs: 6 bytes more than a message of up to 250, and 1 more for each further 254. |
| `encode(edit buffer, message_size)` | Turns the message at the buffer's start into a frame, and returns its size. Fails with `NoRoom` if the buffer is too small. |
| `Decoder.new(max_message_size)` | Allocates the decoder's one buffer, which is 65 bytes more than `max_frame_size`. |
| `decoder.feed(fragment, deliver)` | Calls `deliver` with each message that the fragment completes. The message is only lent, and `deliver` has to catch its own failures. |
| `decoder.counts` | How many frames were `delivered`, `malformed`, `too_long` or had a `bad_checksum`. `dropped()` adds up the last three. |

Noise with no zero after it spoils the next frame. Extra zeros are ignored, so after a pause or a reconnection, send `framer.delimiter` first. When a stream ends, feed the decoder one, to have any unfinished frame counted.

## On the wire
A frame is `COBS(message + checksum) + 0`. The checksum is the CRC-32C of `kiln` followed by the message, in four bytes, lowest first. Without that prefix, four zeros would pass as an empty message. For example, `11 00 22` is sent as `02 11 04 22 3c 19 02 5d 00`.

Random damage gets past the checksum about once in four billion times. It's no defense against forgery, and nothing is sent again.

## The demo
    stet build demo/main.stet -o tmp/demo
    tmp/demo
    tmp/demo --messages 1000000 --noise 50 --seed 7

A simulated kiln runs a glaze firing, over a lead that flips bits, loses bytes, shorts to zero and crackles. The demo charts the firing as it's heard, and then sends five million messages down a clean lead and a noisy one, checking each. Each lead takes about half a second, simulation included.

## Speed
bench/stream.stet sends 100 million kiln messages, nine in ten of them readings of 8 to 16 bytes, in fragments of 1 to 256 bytes. On one core of a busy 2 GHz Xeon, encoding takes 36 ns a message and decoding 49 ns, which includes the caller's writing and reading it. The whole program needs under 0.5 MB. bench/main.stet times other sizes.

Messages of 8 to 16 bytes are the fastest, since each is stuffed or unstuffed in one vector, with no branch on its zeros. Time what `stet build` makes. A development build and JavaScript run vector code a lane at a time, and are many times slower.

## How sure it is
**Proved**
- No message or stream makes `encode` or `feed` read out of range, overflow or loop forever, and neither allocates. That leaves out what your `deliver` does. A count would panic after 2^56 frames.
- `encode` fails exactly when the buffer is smaller than `max_frame_size`, and then changes nothing. Otherwise the frame fits in that size and ends with a zero, and the bytes beyond that size are untouched.
- The decoder's buffer never changes size. After a fragment that ends with a delimiter, the decoder is at the start of a frame with all of its room, whatever came before.

**Only tested,** mostly against the slow, plain versions in plain.tests. test/stream.sh also checks the built vector code's answers on 100 million messages.
- A frame has the format above, with no zero before its end.
- On a clean line, every message comes out as it went in, however the stream is chopped up.
- Bad frames are dropped, and each is counted once.
- The first intact frame after a delimiter gets through.
