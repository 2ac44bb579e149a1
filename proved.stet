// Stet proves what this file imports together, as a library, so a release covers these proofs
// though no code calls them. Nothing here runs, and the package's users can't import it.
import ./proofs/framing       // Plain framing keeps its promises.
import ./proofs/link_calls    // Each of a link's calls does what it should.
import ./proofs/link_history  // No command is changed, repeated or wrongly reported.
import ./proofs/link_safety   // A link doesn't allocate, hang or panic.
import ./proofs/link_silence  // A silence spoils just the frame that it's in.
