// Times a stream of 100 million kiln messages, half on a clean lead and half on a noisy one.
//
// Each batch is planned, encoded, carried and decoded in turn, so that the package's share of the
// time can be told from the simulation's. The times go to standard error, and what was delivered
// goes to standard output, where any two builds have to agree.
import framer { Decoder }
import random

const message_count = 100_000_000
const batch_size = 500
const max_message_size = 1000
const max_fragment_size = 256
const max_crackle_size = 16

// A message is a random stretch of one of these pools, which lie end to end.
const pool_size = 1 << 14

table Kind | smallest: Size | largest: Size | zero_percent: Int | is_text: Bool {
  reading  | 8              | 16            | 25                | false
  command  | 12             | 60            | 3                 | true
  schedule | 100            | 1000          | 25                | false
  log_page | 100            | 1000          | 0                 | true
}

data Message { start: Size, size: Size }

type Stream {
  rng: random.Rng,
  pools: List<u8>,
  messages: List<Message> = [],
  sent: List<u8>,
  frame_ends: List<Size>,
  arrived: List<u8> = [],
  fragment_sizes: List<Size> = [],
  decoder: Decoder,
  digest: u64 = 0,
  encoding: Duration = 0s,
  decoding: Duration = 0s,
}

fn main() {
  var stream = Stream.new()
  for batch in 0..message_count / batch_size {
    stream.plan()
    stream.encode()
    stream.carry(is_noisy: batch >= message_count / batch_size / 2)
    stream.decode()
  }

  Console.print("{stream.decoder.counts}, digest {stream.digest.hex(16)}")
  Log.line("encoding took {stream.encoding.ms()} ms, and decoding {stream.decoding.ms()} ms")
}

fn Stream.new() -> Stream {
  var rng = random.new(1)
  pools = Kind.all.flat_map(kind => List.filled_by(pool_size + max_message_size, _ => {
    if rng.below(100) < kind.zero_percent { return u8(0) }
    u8(if kind.is_text { 32 + rng.below(95) } else { 1 + rng.below(255) })
  }))

  Stream {
    rng,
    pools,
    sent: [],
    frame_ends: List.filled(batch_size, 0),
    decoder: Decoder.new(max_message_size),
  }
}

fn Stream.plan(edit self) {
  var room = 0
  @messages.clear()
  for _ in 0..batch_size {
    bits = @rng.next()
    draw = (Int(bits & 0xffff) * 200) >> 16
    kind = Kind.all[Int(draw >= 180) + Int(draw >= 198) + Int(draw >= 199)]
    size_count = kind.largest - kind.smallest + 1
    size = kind.smallest + ((Int((bits >> 16) & 0xffff) * size_count) >> 16)
    start = Int(kind) * (pool_size + max_message_size) + Int(bits >> 32) % pool_size
    @messages.push(Message { start, size })
    room += size + 10
  }

  @sent.grow_to(room, 0)
}

fn Stream.encode(edit self) {
  start = Clock.monotonic()
  var filled = 0
  for i, message in @messages {
    edit buffer = @sent[filled..]
    buffer[..message.size].copy_from(@pools[message.start..message.start + message.size])
    filled += framer.encode(edit buffer, message.size) catch _ { panic("the batch has room") }
    @frame_ends[i] = filled
  }

  @encoding += Clock.monotonic() - start
}

// Passes the batch down the lead, and chooses how it's chopped up.
fn Stream.carry(edit self, is_noisy: Bool) {
  @arrived.clear()
  var from = 0, frame = 1 + @rng.below(20)
  while is_noisy and frame < batch_size {
    frame_start = @frame_ends[frame - 1]
    at = frame_start + @rng.below(@frame_ends[frame] - frame_start)
    @arrived.extend(@sent[from..at])
    from = at + 1
    @damage(@sent[at])
    frame += 1 + @rng.below(39)
  }

  @arrived.extend(@sent[from..@frame_ends[batch_size - 1]])
  @fragment_sizes.clear()
  var left = @arrived.size
  while left > 0 {
    size = min(left, 1 + @rng.below(max_fragment_size))
    @fragment_sizes.push(size)
    left -= size
  }
}

// Flips a bit of the byte, loses it, shorts it to zero or crackles in its place.
fn Stream.damage(edit self, byte: u8) {
  match @rng.below(4) {
    0 => @arrived.push(byte ^ (u8(1) << @rng.below(8)))
    1 => {}
    2 => @arrived.push(0)
    else => for _ in 0..=@rng.below(max_crackle_size) { @arrived.push(u8.wrap(@rng.next())) }
  }
}

fn Stream.decode(edit self) {
  start = Clock.monotonic()
  var at = 0, digest = @digest
  for size in @fragment_sizes {
    @decoder.feed(@arrived[at..at + size], message => { digest = digest_with(digest, message) })
    at += size
  }

  @digest = digest
  @decoding += Clock.monotonic() - start
}

// Reads every byte of the message, eight at a time.
fn digest_with(digest: u64, message: [u8]) -> u64 {
  var sum = message.load_le64(0) +% u64(message.size)
  for at in 8..message.size - 8 by 8 { sum +%= message.load_le64(at) }
  (digest.rotate_left(5) ^ sum) +% message.load_le64(message.size - 8)
}
