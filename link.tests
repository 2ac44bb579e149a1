import ./plain

const usual = Settings { max_message_size: 32, queue_size: 3, wait_ms: 100, tries: 3, run: 7 }

// A link, with all that it has written and told its program since those were last taken.
type End { link: Link, log: Log = Log {} }
type Log { written: List<u8> = [], told: List<Text> = [] }

fn Log.note(edit self, event: Event) {
  match event {
    :write(bytes) => @written.extend(bytes)
    :reading(message) => @told.push("reading {message.utf8_lossy()}")
  }
}

fn End.new(settings: Settings = usual) -> End { End { link: Link.new(settings) } }

fn End.reading(edit self, message: [u8]) { @link.send_reading(message, event => @log.note(event)) }

// The bytes arrive one at a time.
fn End.feed(edit self, bytes: [u8]) {
  for byte in bytes { @link.feed([byte], event => @log.note(event)) }
}

fn End.written(edit self) -> List<u8> { replace(edit @log.written, []) }

fn End.told(edit self) -> List<Text> { replace(edit @log.told, []) }

fn on_lead(packet_bytes: [u8]) -> List<u8> { concat([[0], plain.frame(packet_bytes)]) }

fn reading_on_lead(message: [u8]) -> List<u8> { on_lead(concat([[0xf5], message])) }

test "zero is refused for the queue size, the wait or the tries, and allowed for the rest" {
  expect Link.new(Settings { ..usual, queue_size: 0 }) fails :zero_queue_size
  expect Link.new(Settings { ..usual, wait_ms: 0 }) fails :zero_wait
  expect Link.new(Settings { ..usual, tries: 0 }) fails :zero_tries
  _ = Link.new(Settings { max_message_size: 0, queue_size: 1, wait_ms: 1, tries: 1, run: 0 })
}

test "a reading of 8 bytes takes 16 on the lead, and is handed over" (message: [u8; 8]) {
  var a = End.new(), b = End.new()
  a.reading(message)
  bytes = a.written()
  expect bytes == reading_on_lead(message) and bytes.size == 16
  b.feed(bytes)
  expect b.told() == ["reading {message.utf8_lossy()}"] and b.written() == []
}

test "a reading at the limit gets through, and any longer one is refused or dropped" {
  for limit in [0, 8, 236, 237, 238, 249, 250, 251] {
    var a = End.new(Settings { ..usual, max_message_size: limit })
    message = "x".repeat(limit)
    expect a.reading(message + "x") fails :too_long
    a.reading(message)
    expect a.written() == reading_on_lead(message)

    for extra in 0..=20 { a.feed(reading_on_lead("x".repeat(limit + extra))) }
    expect a.told() == ["reading {message}"] and a.link.counts() == Counts { too_long: 20 }
  }
}

test "damaged frames and strays are counted under their own names" {
  var b = End.new(), flipped = reading_on_lead("1222 C")
  flipped[3] ^= 1
  b.feed(flipped)
  b.feed([0x5a, 0x17, 0, 0x5a, 0])
  for stray in ["", "1222 C", "x".repeat(45)] { b.feed(plain.frame(stray)) }
  b.feed(plain.frame("x".repeat(46)).repeat(4))
  expect b.told() == [] and b.written() == []
  expect b.link.counts() == Counts { bad_checksum: 1, malformed: 2, strays: 3, too_long: 4 }
  expect b.link.counts().dropped() == 7
}
