# Notes

## Open questions about the spec
None.

## Rules that must always hold
1. On a clean line, every message comes out exactly as it went in, once and in order, however the stream is chopped up.
2. A frame has no zero but its last byte, and fits in the room that was calculated for it. Nothing beyond that room is touched.
3. A frame that's malformed, too long or fails its checksum is never delivered, and is counted once.
4. Whatever noise came before, the first intact frame after a delimiter gets through.
5. No bytes from the line can crash or hang a decoder or a link, or make its buffers grow.
6. Encoding allocates nothing. Nor does a decoder or a link once it's made, even for a retry.
7. Short of damage that passes the checksum, a link hands over no command changed, out of order, or twice to one run of the receiver. A confirmed command was handed over, and an unsent one never is.
8. A retried command has exactly the bytes and the number that it first had.
9. A link never acts on a frame with a whole wait of silence inside it. For a link, such a stall is damage.
10. A halted link accepts no new command.

## Other rules
### Plain framing
- A message may be empty.
- A frame with several faults is counted under the first that applies: more bytes before its delimiter than `max_frame_size` of the limit (`too_long`), malformed, a message over the limit (also `too_long`), a bad checksum.
- The counts are of what lies between delimiters. Noise that adds a zero to a frame can make two drops of it, and a lost delimiter makes one drop of two frames.
- The encoder writes no empty block after a last full one, but the decoder accepts one.
- Native speed comes first. "A few million short messages in seconds" needn't hold in JavaScript.

### The link
- A link's limit and its run number may be zero. If several other settings are, its refusal names the first of the queue size, the wait and the tries.
- The limit counts the program's own bytes, and not those that the link adds.
- Each try has a whole wait, and time beyond it isn't carried over. So a jump in time brings one try at most.
- A command is handed over and then confirmed, in the same call. A repeat is confirmed again, and a command over the receiver's limit isn't confirmed.
- A confirmation of any try of the command that's on its way confirms it, even a try from before a retry. Any other confirmation changes nothing, and isn't counted or kept for a later retry.
- A retried command takes a place in the queue, uses no new number, and has all its tries and waits afresh. Each of those tries counts as a resend. Readings, refused commands and whatever the link receives don't end the chance to retry.
- A halt stops only new commands, and not readings, retries or receiving. Resuming is always allowed, and changes nothing else. A link that has started again isn't halted.
- An intact frame that isn't a packet is a stray, unless it's longer than a command could be, and then it's too long.
- A plain frame that holds a packet is taken for one, though no UTF-8 text does. So is a frame inside a message, if damage puts a zero on each side of it. For rule 7, that's damage that passes the checksum.
- Once a link has been told that its own whole wait has passed since it was last fed a byte, any unfinished frame is spoiled, with all that follows up to the next zero. It's counted once, as malformed whatever its length, when that zero arrives. An empty fragment doesn't end a silence, and a silence between frames does no harm.
- In an `update`, the time first counts as silence. Then the bytes are taken in. Last, the time counts against the try that was waiting before the call, if it still is, and never against a newer one.
