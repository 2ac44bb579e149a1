// Fills a link's queue with commands of 16 MB, and another's with a million small ones. Each queue
// is confirmed in order, and then filled again and abandoned. Last, its oldest is retried.
// A command of 16 MB also stalls, and is told from one that differs only in its last byte.
import link { Event, Link, Outcome, Settings }
import random

type Log { written: List<u8> = [], handed: Size = 0, outcomes: List<(Size, Outcome)> = [] }

fn main() {
  var rng = random.new(1)
  check(List.filled(16 << 20, u8(7)), queue_size: 3)
  check(rng.bytes(16 << 20), queue_size: 3)
  check("hold", queue_size: 1_000_000)
  check_stall_and_repeat(rng.bytes(16 << 20))
}

fn check(message: [u8], queue_size: Size) {
  settings = Settings { max_message_size: message.size, queue_size, wait_ms: 1, tries: 1, run: 1 }
  var a = Link.new(settings), b = Link.new(settings), log = Log {}
  a.send_reading(message, event => log.note(event, message))
  for _ in 0..queue_size {
    _ = a.send_command(message, event => log.note(event, message))
  }

  for _ in 0..queue_size {
    carry(edit b, edit log, message)
    carry(edit a, edit log, message)
  }

  for _ in 0..queue_size {
    _ = a.send_command(message, event => log.note(event, message))
  }

  a.advance(1, event => log.note(event, message))

  // The first try is lost, so only the retry can bring the command.
  log.written.clear()
  retried = a.retry(event => log.note(event, message))
  if retried != queue_size + 1 { panic("the wrong command was retried") }
  carry(edit b, edit log, message)
  carry(edit a, edit log, message)

  var expected = List<(Size, Outcome)>()
  for number in 1..=queue_size { expected.push((number, :confirmed)) }
  expected.push((retried, :unconfirmed))
  for number in retried + 1..=2 * queue_size { expected.push((number, :unsent)) }
  expected.push((retried, :confirmed))
  if log.outcomes != expected { panic("an outcome was wrong, or out of order") }
  if log.handed != queue_size + 2 { panic("a message was lost or repeated") }
}

fn check_stall_and_repeat(take message: List<u8>) {
  settings = Settings {
    max_message_size: message.size,
    queue_size: 1,
    wait_ms: 1,
    tries: 3,
    run: 1,
  }

  var b = Link.new(settings), log = Log {}
  for _ in 0..2 {
    message[message.size - 1] ^= 1
    var a = Link.new(settings)
    log.written.clear()
    _ = a.send_command(message, event => log.note(event, message))
    bytes = replace(edit log.written, [])
    for fragment in bytes.chunks(4093) { b.update(1, fragment, event => log.note(event, message)) }
    for _ in 0..2 { b.update(1, bytes, event => log.note(event, message)) }
  }

  if log.handed != 2 { panic("a message was lost or repeated") }
  if b.counts() != (link.Counts { repeats: 2, malformed: 2 }) { panic("a count was wrong") }
}

fn carry(edit receiver: Link, edit log: Log, message: [u8]) {
  bytes = replace(edit log.written, [])
  for fragment in bytes.chunks(4093) { receiver.feed(fragment, event => log.note(event, message)) }
}

fn Log.note(edit self, event: Event, message: [u8]) {
  match event {
    :write(bytes) => @written.extend(bytes)
    :reading(received) | :command(received) => {
      if received != message { panic("the message changed") }
      @handed += 1
    }
    :outcome(number, outcome) => @outcomes.push((number, outcome))
  }
}
