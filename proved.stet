// This file is only here for its proofs, and the package's users can't import it.
import ./framer { Decoder }

// On `feed` itself, these claims would bind each user's `deliver` too, which then couldn't print or
// copy a message.
pub fn feed_and_discard(edit decoder: Decoder, fragment: [u8]) {
  claim never allocates
  claim terminates

  decoder.feed(fragment, _ => {})
}
