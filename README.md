# framer
Tells a program where each message begins and ends on a noisy serial line, such as a pottery kiln's lead. It appends a checksum, removes every zero by consistent-overhead byte stuffing (COBS), and ends the frame with a zero. Encoding happens in your buffer, and the decoder takes whatever fragments arrive. Neither allocates for a frame.

Add the package with `stet add PATH/TO/THIS/FOLDER kiln/framer`, and then:

```stet
import kiln/framer { Decoder }

const max_message_size = 32

fn main() {
  // Write a message at the start of a buffer that has room for its frame.
  var buffer = List.filled(framer.max_frame_size(max_message_size), u8(0))
  message = "1222 C"
  buffer[..message.size].copy_from(message)
  frame_size = framer.encode(edit buffer, message.size)

  // Some noise arrives, and then the frame in two fragments.
  var decoder = Decoder.new(max_message_size)
  noise: [u8] = [0x5a, 0x17, 0]
  for fragment in [noise, buffer[..4], buffer[4..frame_size]] {
    decoder.feed(fragment, received => Console.print(received.utf8_lossy()))  // 1222 C
  }

  Console.print("{decoder.counts.dropped()} dropped")  // 1 dropped
}
```

| Call | What it does |
|-|-|
| `max_frame_size(message_size)` | The buffer size that `encode` needs: 6 bytes more than a message of up to 250, and 1 more for each further 254. |
| `encode(edit buffer, message_size)` | Turns the message at the buffer's start into a frame, and returns its size. Fails with `NoRoom` if the buffer is too small. |
| `Decoder.new(max_message_size)` | Allocates the decoder's one buffer, which is 65 bytes more than `max_frame_size`. |
| `decoder.feed(fragment, deliver)` | Calls `deliver` with each message that the fragment completes. The message is only lent, and `deliver` has to catch its own failures. |
| `decoder.counts` | How many frames were `delivered`, `malformed`, `too_long` or had a `bad_checksum`. `dropped()` adds up the last three. |

Noise with no zero after it spoils the next frame. Extra zeros are ignored, so after a pause or a reconnection, send `framer.delimiter` first. When a stream ends, feed the decoder one, to have any unfinished frame counted.

## On the wire
A frame is `COBS(message + checksum) + 0`. The checksum is the CRC-32C of `kiln` followed by the message, in four bytes, lowest first. Without that prefix, four zeros would pass as an empty message. For example, `11 00 22` is sent as `02 11 04 22 3c 19 02 5d 00`.

Random damage should get past the checksum about once in four billion times. It's no defense against forgery, and nothing is sent again.

## The demo
    stet build demo/main.stet -o tmp/demo
    tmp/demo
    tmp/demo --messages 1000000 --noise 50 --seed 7

A simulated kiln runs a glaze firing, over a lead that flips bits, loses bytes, shorts to zero and crackles. The demo charts the firing as it's heard, and then sends five million messages down a clean lead and a noisy one, checking each. Each lead takes about half a second, simulation included.

## Speed
bench/stream.stet sends 100 million kiln messages, nine in ten of them readings of 8 to 16 bytes, in fragments of 1 to 256 bytes. On one core of a busy 2 GHz Xeon, encoding takes 36 ns a message and decoding 49 ns, which includes the caller's writing and reading it. The whole program needs under 0.5 MB. bench/main.stet times other sizes.

Messages of 8 to 16 bytes are the fastest, since each is stuffed or unstuffed in one vector, with no branch on its zeros. Time what `stet build` makes, or use `stet run --release`. A plain `stet run` and JavaScript run vector code a lane at a time, and are many times slower.

Putting that code under `has_vectors()` wouldn't help `stet run` here, where the answer is true. And in a program that adds this package, it's false in all but a verified build, so most users would lose the vector code.

## How sure it is
wire.stet states the format, and what a receiver should make of any stream, in 80 lines that share no code with the package. The code is proved to do just that on every path, whatever the size of the message or the fragment. laws.stet proves what follows from the format, and proved.stet joins the two, from `encode` through to the decoder. proofs/ has the lemmas.

**Proved**
- `encode` writes exactly the frame above, which has no zero but its last byte and fits in `max_frame_size`. The bytes beyond that size are untouched. It fails exactly when the buffer is smaller, and then changes nothing, and its `NoRoom` has both sizes.
- What a decoder delivers and counts depends only on its limit and the stream, and not on how that's chopped up.
- On a clean line, every message that's within the limit comes out as it went in, once and in order, and nothing is dropped.
- The first intact frame after a delimiter gets through if its message is within the limit, whatever comes before it or after it, and wherever in a fragment that delimiter is.
- A message is delivered only if it's within the limit, and the bytes since the last delimiter are exactly its frame, or that frame with an empty block at its end.
- Each frame is counted once, when its delimiter arrives, and under the name that wire.stet gives it. An idle line isn't counted.
- A frame that unstuffs to a message and its checksum with one byte wrong is always dropped.
- No message or stream makes `encode` or `feed` panic or loop forever, neither allocates, and the decoder's buffer never changes size. A count would panic after 2^56 frames, so a program that calls `feed` can say `must only panic explicitly`, but not `must not panic`.

**Where the proofs stop**
- They leave out what your `deliver` does. What's delivered is proved with one that keeps a copy of each message, and the last point above with one that does nothing.
- Other damage, including one wrong code byte, can turn a frame into another message's valid frame. For example, `01 01 03 78 23 01 02 41 06 01 63 01 01 02 08 02 41 02 ff 01 01 01 00` is also valid if it starts with `0b`. How seldom that happens is neither proved nor tested.
- They're about the source, and take the claims of Stet's own library as given, such as that `crc.crc32c` is CRC-32C.

**Only tested**
- That wire.stet is the usual COBS and CRC-32C. The code is compared with frames that were worked out by hand, and with the slow, plain versions in plain.tests.
- That the built vector code gives the source's answers, on the processor that runs the tests. test/optimized.sh compares it with the plain versions at each message size up to 530, and on both sides of each limit where the path changes. test/stream.sh checks it on 100 million messages.
- Messages of 16 MB, intact and damaged, in test/large.stet.
- The demo.
