// Sends a kiln's messages down a lead, and compares what comes out with what went in.
import framer { Counts, Decoder }
import ./kiln { Kiln }
import ./lead { Lead }

pub data Report {
  counts: Counts,
  wrong: Int,   // Messages that came out changed, twice or out of order.
  missed: Int,  // Frames that arrived intact after a delimiter, and didn't come out.
}

pub type Trial { kiln: Kiln, buffer: List<u8>, lead: Lead, decoder: Decoder, audit: Audit }

pub fn Trial.new(fault_chance: F64, seed: Int) -> Trial {
  Trial {
    kiln: Kiln.new(),
    buffer: List.filled(framer.max_frame_size(kiln.max_message_size), u8(0)),
    lead: Lead.new(fault_chance, seed),
    decoder: Decoder.new(kiln.max_message_size),
    audit: Audit {},
  }
}

// Sends this many messages, and calls `watch` with each one that comes out.
pub fn Trial.run(edit self, message_count: u32, watch: fn([u8])) -> Report {
  for _ in 0..message_count {
    size = @kiln.tick(edit @buffer)
    @audit.note_sent(@buffer[..size])
    frame_size = framer.encode(edit @buffer, size) catch _ { panic("any message has room") }
    if @lead.send(@buffer[..frame_size]) { @audit.expect_latest() }
    @lead.receive(fragment => take_in(fragment, edit @decoder, edit @audit, watch))
  }

  @lead.drain(fragment => take_in(fragment, edit @decoder, edit @audit, watch))

  // The last frame may have lost its delimiter, and isn't counted until one arrives.
  take_in([framer.delimiter], edit @decoder, edit @audit, watch)
  Report { counts: @decoder.counts, wrong: @audit.wrong, missed: @audit.awaited }
}

// The same, with nobody watching.
pub fn Trial.run_unwatched(edit self, message_count: u32) -> Report {
  claim never allocates

  @run(message_count, _ => {})
}

fn take_in(fragment: [u8], edit decoder: Decoder, edit audit: Audit, watch: fn([u8])) {
  decoder.feed(fragment, message => {
    audit.note_received(message)
    watch(message)
  })
}

// Far more than the lead can hold at once.
const remembered = 256

type Sent {
  bytes: [u8; kiln.max_message_size] = [0; kiln.max_message_size],
  size: Size = 0,
  is_expected: Bool = false,
}

// Remembers the latest messages by their seconds, which count up from 0.
type Audit {
  recent: [Sent; remembered] = [Sent {}; remembered],
  sent: Size = 0,
  next_second: Size = 0,  // Any message from before this would be a repeat, or out of order.
  awaited: Int = 0,
  wrong: Int = 0,
}

fn Audit.note_sent(edit self, message: [u8]) {
  edit entry = @recent[@sent % remembered]
  entry.bytes[..message.size].copy_from(message)
  entry.size = message.size
  entry.is_expected = false
  @sent += 1
}

fn Audit.expect_latest(edit self) {
  @recent[(@sent - 1) % remembered].is_expected = true
  @awaited += 1
}

fn Audit.note_received(edit self, message: [u8]) {
  if message.le32(0) is some(second) and second >= @next_second {
    entry = @recent[second % remembered]
    if message == entry.bytes[..entry.size] {
      if entry.is_expected { @awaited -= 1 }
      @next_second = Int(second) + 1
      return
    }
  }

  @wrong += 1
}
