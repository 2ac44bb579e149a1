// Proves plain framing's promises of the real code, from `encode` through to a user's `deliver`.
import ../framer { Counts, Decoder }
import ./laws
import ./wire

// On `feed` itself, these claims would bind each user's `deliver` too, which then couldn't print or
// copy a message.
pub fn feed_and_discard(edit decoder: Decoder, fragment: [u8]) {
  claim never allocates
  claim terminates
  claim never panics except [framer.count_frame]

  decoder.feed(fragment, _ => {})
}

// A real `deliver` is given just the messages in the decoder's record, which `feed`'s claims go by.
fn feed_and_collect(edit decoder: Decoder, fragment: [u8], edit messages: List<List<u8>>) {
  proved require messages == decoder.messages
  claim messages == decoder.messages

  decoder.feed(fragment, message => messages.push(copy message))
}

// What a user of a decoder can see. The messages are the ones that its `deliver` was called with.
pub data Received { messages: List<List<u8>>, counts: Counts }

// However a stream is chopped up, the decoder delivers and counts what wire.stet says.
pub fn receive(stream: [u8], fragment_sizes: [Size], limit: Size) -> Received {
  spec verdicts = wire.verdicts(stream, limit)
  claim result.messages == wire.messages(verdicts)
  claim result.counts.delivered == result.messages.size
  claim result.counts.malformed == verdicts.count(each => each is :malformed)
  claim result.counts.too_long == verdicts.count(each => each is :too_long)
  claim result.counts.bad_checksum == verdicts.count(each => each is :bad_checksum)

  // No frame goes uncounted, and none is counted twice.
  claim result.counts.delivered + result.counts.dropped() == laws.frame_count(stream)

  var decoder = Decoder.new(limit), messages = List<List<u8>>(), at: Size = 0
  for size in fragment_sizes {
    invariant at <= stream.size and decoder.heard == stream[..at] and messages == decoder.messages

    end = min(at + size, stream.size)
    feed_and_collect(edit decoder, stream[at..end], edit messages)
    at = end
  }

  feed_and_collect(edit decoder, stream[at..], edit messages)
  prove decoder.heard == stream
  proof laws.each_frame_counts_once(stream, limit)
  proof laws.verdicts_add_up(verdicts)
  Received { messages, counts: decoder.counts }
}

// The room that `max_frame_size` gives is always enough.
fn encoded(message: [u8]) -> List<u8> {
  claim succeeds and result == wire.frame(message)

  var buffer = copy message
  buffer.grow_to(framer.max_frame_size(message.size), 0)
  size = framer.encode(edit buffer, message.size)
  copy buffer[..size]
}

// On a clean line, every message comes out as it went in, once and in order.
pub fn send_on_clean_line(sent: [List<u8>], fragment_sizes: [Size], limit: Size) -> Received {
  require sent.all(message => message.size <= limit)
  claim succeeds and result.messages == sent and result.counts.dropped() == 0

  var stream = List<u8>()
  for done, message in sent {
    invariant stream == sent[..done].flat_map(each => wire.frame(each))

    stream.extend(encoded(message))
  }

  proof laws.clean_line_loses_nothing(sent, limit)
  receive(stream, fragment_sizes, limit)
}

// The first intact frame after a delimiter gets through, wherever in a fragment that delimiter is.
pub fn send_amid_noise(
  before: [u8],
  message: [u8],
  after: [u8],
  fragment_sizes: [Size],
  limit: Size,
) -> Received {
  require message.size <= limit
  claim succeeds
    and result.messages
      == wire.messages(wire.verdicts(before + [0], limit))
        + [message]
        + wire.messages(wire.verdicts(after, limit))

  var stream = copy before
  stream.push(framer.delimiter)
  stream.extend(encoded(message))
  stream.extend(after)
  proof laws.intact_frame_gets_through(before, message, after, limit)
  receive(stream, fragment_sizes, limit)
}
