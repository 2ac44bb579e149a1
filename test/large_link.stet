// Fills a link's queue with commands of 16 MB, and another's with a million small ones. Each queue
// is confirmed in order, and then filled again and abandoned. Last, its oldest is retried.
import link { Event, Link, Outcome, Settings }
import random

type Log { written: List<u8> = [], handed: Size = 0, outcomes: List<(Size, Outcome)> = [] }

fn main() {
  var rng = random.new(1)
  check(List.filled(16 << 20, u8(7)), queue_size: 3)
  check(rng.bytes(16 << 20), queue_size: 3)
  check("hold", queue_size: 1_000_000)
}

fn check(message: [u8], queue_size: Size) {
  settings = Settings { max_message_size: message.size, queue_size, wait_ms: 1, tries: 1, run: 1 }
  var a = Link.new(settings), b = Link.new(settings), log = Log {}
  a.send_reading(message, event => log.note(event, message))
  for _ in 0..queue_size {
    _ = a.send_command(message, event => log.note(event, message))
  }

  for _ in 0..queue_size {
    carry(edit b, edit log, message)
    carry(edit a, edit log, message)
  }

  for _ in 0..queue_size {
    _ = a.send_command(message, event => log.note(event, message))
  }

  a.advance(1, event => log.note(event, message))

  // The first try is lost, so only the retry can bring the command.
  log.written.clear()
  retried = a.retry(event => log.note(event, message))
  if retried != queue_size + 1 { panic("the wrong command was retried") }
  carry(edit b, edit log, message)
  carry(edit a, edit log, message)

  var expected = List<(Size, Outcome)>()
  for number in 1..=queue_size { expected.push((number, :confirmed)) }
  expected.push((retried, :unconfirmed))
  for number in retried + 1..=2 * queue_size { expected.push((number, :unsent)) }
  expected.push((retried, :confirmed))
  if log.outcomes != expected { panic("an outcome was wrong, or out of order") }
  if log.handed != queue_size + 2 { panic("a message was lost or repeated") }
}

fn carry(edit receiver: Link, edit log: Log, message: [u8]) {
  bytes = replace(edit log.written, [])
  for fragment in bytes.chunks(4093) { receiver.feed(fragment, event => log.note(event, message)) }
}

fn Log.note(edit self, event: Event, message: [u8]) {
  match event {
    :write(bytes) => @written.extend(bytes)
    :reading(received) | :command(received) => {
      if received != message { panic("the message changed") }
      @handed += 1
    }
    :outcome(number, outcome) => @outcomes.push((number, outcome))
  }
}
