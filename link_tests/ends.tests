// What this folder's tests share: a link that keeps its events, and the bytes to expect on a lead.
import ../link { Event, Link, Milliseconds, Settings }
import ../plain

pub const usual = Settings { max_message_size: 32, queue_size: 3, wait_ms: 100, tries: 3, run: 7 }
pub const day_ms = 86_400_000

// A link, with all that it has written and told its program since those were last taken.
pub data End { link: Link, log: Log = Log {} }
pub data Log { written: List<u8> = [], told: List<Text> = [] }

fn Log.note(edit self, event: Event) {
  match event {
    :write(bytes) => @written.extend(bytes)
    :reading(message) => @told.push("reading {message.utf8_lossy()}")
    :command(message) => @told.push("command {message.utf8_lossy()}")
    :outcome(number, outcome) => @told.push("{number} {outcome.name}")
  }
}

pub fn End.new(settings: Settings = usual) -> End { End { link: Link.new(settings) } }

pub fn End.reading(edit self, message: [u8]) {
  @link.send_reading(message, event => @log.note(event))
}

pub fn End.command(edit self, message: [u8]) -> Size {
  @link.send_command(message, event => @log.note(event))
}

pub fn End.retry(edit self) -> Size { @link.retry(event => @log.note(event)) }

pub fn End.feed(edit self, fragment: [u8]) { @link.feed(fragment, event => @log.note(event)) }

// Feeds the bytes one at a time.
pub fn End.trickle(edit self, bytes: [u8]) {
  for byte in bytes { @feed([byte]) }
}

pub fn End.advance(edit self, elapsed_ms: Milliseconds) {
  @link.advance(elapsed_ms, event => @log.note(event))
}

pub fn End.update(edit self, elapsed_ms: Milliseconds, fragment: [u8]) {
  @link.update(elapsed_ms, fragment, event => @log.note(event))
}

pub fn End.written(edit self) -> List<u8> { replace(edit @log.written, []) }

pub fn End.told(edit self) -> List<Text> { replace(edit @log.told, []) }

// The lead is cut for as long as a command's usual tries take.
pub fn End.lose_tries(edit self) {
  for _ in 0..usual.tries { @advance(usual.wait_ms) }
  _ = @written()
}

// Carries bytes both ways, until neither end has any more to say.
pub fn settle(edit a: End, edit b: End) {
  while not a.log.written.is_empty() or not b.log.written.is_empty() {
    b.trickle(a.written())
    a.trickle(b.written())
  }
}

fn on_lead(packet_bytes: [u8]) -> List<u8> { concat([[0], plain.frame(packet_bytes)]) }

pub fn reading_on_lead(message: [u8]) -> List<u8> { on_lead(concat([[0xf5], message])) }

pub fn command_on_lead(run: u32, number: u64, message: [u8]) -> List<u8> {
  on_lead(concat([[0xf6], run.le_bytes(), number.le_bytes(), message]))
}

pub fn confirmation_on_lead(run: u32, number: u64) -> List<u8> {
  on_lead(concat([[0xf7], run.le_bytes(), number.le_bytes()]))
}
