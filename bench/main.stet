// Times encoding and decoding alone, on messages of several sizes with few zeros and with many.
import framer { Decoder }
import random

const stream_size = 1 << 20
const rounds = 100
const fragment_size = 64

fn main() {
  Console.print("        bytes  zeros   encode   decode  (a frame)")
  for (smallest, largest) in [(4, 12), (12, 28), (28, 100), (100, 250), (1000, 4000)] {
    for zero_percent in [1, 25] { time_messages(smallest, largest, zero_percent) }
  }
}

fn time_messages(smallest: Size, largest: Size, zero_percent: Int) {
  var rng = random.new(1)
  contents = List.filled_by(stream_size, _ => {
    if rng.below(100) < zero_percent { u8(0) } else { u8(1 + rng.below(255)) }
  })

  sizes = List.filled_by(stream_size / largest, _ => smallest + rng.below(largest - smallest + 1))
  var stream = List.filled(sizes.sum(size => framer.max_frame_size(size)), u8(0)), filled = 0
  encoding = nanos_each(sizes.size, () => {
    filled = 0
    for i, size in sizes {
      stream[filled..filled + size].copy_from(contents[i * largest..i * largest + size])
      filled += framer.encode(edit stream[filled..], size) catch _ { panic("the stream has room") }
    }
  })

  var decoder = Decoder.new(largest)
  decoding = nanos_each(sizes.size, () => {
    for fragment in stream[..filled].chunks(fragment_size) {
      decoder.feed(fragment, _ => {})
    }
  })

  if decoder.counts.delivered != sizes.size * rounds { panic("a frame was lost") }
  range = "{smallest} to {largest}".pad_start(13)
  Console.print(
    "{range}{"{zero_percent}%".pad_start(7)}{encoding.pad_start(9)}{decoding.pad_start(9)}"
  )
}

fn nanos_each(frame_count: Int, round: fn()) -> Text {
  start = Clock.monotonic()
  for _ in 0..rounds { round() }
  "{(Clock.monotonic() - start).micros() * 1000 / (frame_count * rounds)} ns"
}
