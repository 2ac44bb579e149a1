// One end of a two-way lead. It sends readings once, and gets each command through once or says
// that it failed. It reads no clock and touches no device: the program feeds it bytes, tells it how
// much time has passed, and handles the events that follow.

pub module

// Every index and sum has to be proved safe, so that no bytes from the lead can cause a crash.
must only panic explicitly

import ./framer
import ./listener { Listener }
import ./packet { Packet }
import ./protocol { Action, Protocol }
import ./proofs/wire

pub type Milliseconds = Int where it >= 0

pub data Settings {
  max_message_size: Size,  // It counts the program's own bytes, whether sent or received.
  queue_size: Size,        // It includes the command that's on its way.
  wait_ms: Milliseconds,   // How long a try waits for its confirmation, or a frame for a byte.
  tries: Size,
  run: u32,  // This end must never have used it before.

  // After each unconfirmed command, refuse new ones until `resume`, so that no step is skipped.
  halts: Bool = false,
}

pub type BadSetting = zero_queue_size | zero_wait | zero_tries

BadSetting is Shown {
  fn text(self) -> Text {
    match self {
      :zero_queue_size => "a link's queue size can't be zero"
      :zero_wait => "a link's wait can't be zero"
      :zero_tries => "a link's number of tries can't be zero"
    }
  }
}

pub type Refusal = too_long | halted | queue_full

Refusal is Shown {
  fn text(self) -> Text {
    match self {
      :too_long => "the message is over the link's limit"
      :halted => "the link is halted, since a command was unconfirmed"
      :queue_full => "the link's queue of commands is full"
    }
  }
}

pub data NothingToRetry {}

NothingToRetry is Shown {
  fn text(self) -> Text { "the link has nothing to retry" }
}

pub type Outcome =
  | confirmed    // It was handed over.
  | unconfirmed  // Its last try's wait ran out. It may have arrived, or may yet, or may never.
  | unsent       // It was queued behind an unconfirmed one, and was never written.

// What a link asks of its program, or tells it. The bytes are only lent, so copy them to keep them.
pub type Event =
  | write([u8])  // Put these bytes on the lead.
  | reading([u8])
  | command([u8])
  | outcome(number: Size, outcome: Outcome)  // What became of one of this end's commands.

// `malformed` and `too_long` are each the sum of two counts that fit in a Size.
pub type Count = Int where 0 <= it <= 1 << 57

pub data Counts {
  resends: Count = 0,  // Tries after a command's first, including all of a retry's.
  repeats: Count = 0,  // Commands that arrived again, and weren't handed over.
  strays: Count = 0,   // Intact frames that weren't in the link's format.

  // Dropped frames, as a Decoder counts them. One that a silence spoiled is malformed.
  malformed: Count = 0,
  too_long: Count = 0,
  bad_checksum: Count = 0,
}

pub fn Counts.dropped(self) -> Int { @malformed + @too_long + @bad_checksum }

// A copy would give its own commands the same run and numbers, so there can't be one.
pub unique type Link { protocol: Protocol, listener: Listener, buffer: List<u8> }
  claim @buffer.size == 1 + framer.max_frame_size(@protocol.max_packet_size())

// This is the only call that allocates.
pub fn Link.new(settings: Settings) -> Link fails BadSetting {
  claim fails == (settings.queue_size == 0 or settings.wait_ms == 0 or settings.tries == 0)

  if settings.queue_size == 0 { fail :zero_queue_size }
  if settings.wait_ms == 0 { fail :zero_wait }
  if settings.tries == 0 { fail :zero_tries }

  max_packet_size = Size.of(settings.max_message_size + packet.header_size)
    else panic("a message of this size can't fit in memory")

  Link {
    protocol: Protocol.new(settings),
    listener: Listener.new(max_packet_size, settings.wait_ms),
    buffer: List.filled(1 + framer.max_frame_size(max_packet_size), u8(0)),
  }
}

// Writes a reading at once. It's never confirmed or sent again.
pub fn Link.send_reading(edit self, message: [u8], handle: fn(Event)) fails Refusal {
  @protocol.send_reading(message, action => perform(action, edit @buffer, handle))
}

// Copies a command into the queue, and returns its number. It's written at once if it's the oldest.
pub fn Link.send_command(edit self, message: [u8], handle: fn(Event)) -> Size fails Refusal {
  @protocol.send_command(message, action => perform(action, edit @buffer, handle))
}

// Queues and writes the latest unconfirmed command again, and returns its number. Fails if there's
// none, or if the link has accepted a command or a retry since.
pub fn Link.retry(edit self, handle: fn(Event)) -> Size fails NothingToRetry {
  @protocol.retry(action => perform(action, edit @buffer, handle))
}

// Lets a halted link accept commands again. It's always allowed, and changes nothing else.
pub fn Link.resume(edit self) { @protocol.resume() }

// Takes the next bytes from the lead.
pub fn Link.feed(edit self, fragment: [u8], handle: fn(Event)) {
  @listener.feed(fragment, bytes => {
    @protocol.receive(packet.parse(bytes), action => perform(action, edit @buffer, handle))
  })
}

// Tells the link how much time has passed since it was last told. It writes one try at most. A
// whole wait with no bytes spoils an unfinished frame, so a link that only receives needs this too.
pub fn Link.advance(edit self, elapsed_ms: Milliseconds, handle: fn(Event)) {
  @update(elapsed_ms, [], handle)
}

// Takes the time that has passed and the bytes that arrived in it, together. So a program's own
// pause doesn't fail a command whose confirmation is among those bytes, or the one behind it.
pub fn Link.update(edit self, elapsed_ms: Milliseconds, fragment: [u8], handle: fn(Event)) {
  elapsed = @protocol.note_time(elapsed_ms)
  @listener.advance(elapsed_ms)
  @feed(fragment, handle)
  @protocol.advance(elapsed, action => perform(action, edit @buffer, handle))
}

pub fn Link.counts(self) -> Counts {
  frames = @listener.decoder.counts
  packets = @protocol.receiver.counts
  Counts {
    resends: @protocol.sender.resends,
    repeats: packets.repeats,
    strays: packets.strays,
    malformed: frames.malformed + @listener.spoiled,
    too_long: frames.too_long + packets.too_long,
    bad_checksum: frames.bad_checksum,
  }
}

fn perform(action: Action, edit buffer: [u8], handle: fn(Event)) {
  match action {
    :send(outgoing) => {
      size = encode(outgoing, edit buffer)
      handle(:write(buffer[..size]))
    }
    :tell(event) => handle(event)
  }
}

// Puts the bytes for the lead at the buffer's start, and returns their size. The frame follows a
// delimiter, so that any crackle before it is dropped by itself.
fn encode(outgoing: Packet, edit buffer: [u8]) -> Size {
  claim result <= buffer.size and buffer[..result] == [0] + wire.frame(outgoing.spelling())
  claim if outgoing is :reading(message) and message.size == 8 { result <= 16 }

  size = outgoing.size()
  if size >= buffer.size { out_of_room() }
  buffer[0] = framer.delimiter
  outgoing.store(edit buffer[1..1 + size])
  1 + (framer.encode(edit buffer[1..], size) catch _ { out_of_room() })
}

// `Link.new` makes room for any packet, and proofs/link_safety.stet shows that this isn't called.
fn out_of_room() -> never { panic("the buffer has room for any packet") }
