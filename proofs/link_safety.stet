// Proves that once a link is made, no call allocates, hangs or panics, until a count overflows.
// Each function is named after the call that it makes. On the calls themselves, these claims would
// bind each user's `handle` too, which then couldn't print or copy a message.
import ../framer
import ../link { Link, Milliseconds }

pub fn feed(edit end: Link, fragment: [u8]) {
  claim never allocates
  claim terminates
  claim never panics except [framer.count_frame]

  end.feed(fragment, _ => {})
}

pub fn advance(edit end: Link, elapsed_ms: Milliseconds) {
  claim never allocates
  claim terminates
  claim never panics except [framer.count_frame]

  end.advance(elapsed_ms, _ => {})
}

pub fn update(edit end: Link, elapsed_ms: Milliseconds, fragment: [u8]) {
  claim never allocates
  claim terminates
  claim never panics except [framer.count_frame]

  end.update(elapsed_ms, fragment, _ => {})
}

pub fn resume(edit end: Link) {
  claim never allocates
  claim terminates
  claim never panics

  end.resume()
}

pub fn send_reading(edit end: Link, message: [u8]) {
  claim never allocates
  claim terminates
  claim never panics

  end.send_reading(message, _ => {})
}

pub fn send_command(edit end: Link, message: [u8]) -> Size {
  claim never allocates
  claim terminates
  claim never panics except [framer.count_frame]

  end.send_command(message, _ => {})
}

pub fn retry(edit end: Link) -> Size {
  claim never allocates
  claim terminates
  claim never panics except [framer.count_frame]

  end.retry(_ => {})
}

pub fn counts(end: Link) -> Int {
  claim never allocates
  claim terminates
  claim never panics

  end.counts().dropped()
}
