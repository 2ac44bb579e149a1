# Notes

## Open questions about the spec
None.

## Rules that must always hold
1. On a clean line, every message comes out exactly as it went in, once and in order, however the stream is chopped up.
2. A frame has no zero but its last byte, and fits in the room that was calculated for it. Nothing beyond that room is touched.
3. A frame that's malformed, too long or fails its checksum is never delivered, and is counted once.
4. Whatever noise came before, the first intact frame after a delimiter gets through.
5. No bytes from the line can crash or hang a decoder or a link, or make its buffers grow.
6. Encoding allocates nothing. Nor does a decoder or a link once it's made, even for a retry.
7. Short of damage that passes the checksum, a link hands over no command changed, out of order, or twice to one run of the receiver. A confirmed command was handed over, and an unsent one never is.
8. A retried command has exactly the bytes and the number that it first had.
9. A link never acts on a frame with a whole wait of silence inside it.
10. A halted link accepts no new command.

## Other rules
### Plain framing
- A message may be empty.
- A frame with several faults is counted under the first that applies: more bytes before its delimiter than `max_frame_size` of the limit (`too_long`), malformed, a message over the limit (also `too_long`), a bad checksum.
- The counts are of what lies between delimiters. Noise that adds a zero to a frame can make two drops of it, and a lost delimiter makes one drop of two frames.
- The encoder writes no empty block after a last full one, but the decoder accepts one.
- Native speed comes first. "A few million short messages in seconds" needn't hold in JavaScript.

### The link
- A link's limit and its run number may be zero. If several other settings are, its refusal names the first of the queue size, the wait and the tries.
- The limit counts the program's own bytes, and not those that the link adds.
- A wait starts afresh at each try. Time beyond the last one isn't carried over.
- A command is handed over and then confirmed, in the same call. A repeat is confirmed again.
- A confirmation of any command but the one that's on its way isn't counted, or kept for later.
- A frame that damage cuts out of a message, by putting a zero on each side of it, is damage that passes the checksum, for rule 7.
