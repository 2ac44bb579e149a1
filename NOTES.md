# Notes

## Open questions about the spec
None.

## Rules that must always hold
1. On a clean line, every message comes out exactly as it went in, once and in order, however the stream is chopped up.
2. A frame has no zero but its last byte, and fits in the room that was calculated for it. Nothing beyond that room is touched.
3. A frame that's malformed, too long or fails its checksum is never delivered, and is counted once.
4. Whatever noise came before, the first intact frame after a delimiter gets through.
5. No bytes from the line can crash or hang the decoder, or make its buffer grow.
6. Encoding or decoding a frame allocates nothing.
7. Short of damage that passes the checksum, a link hands over no command changed, out of order, or twice to one run of the receiver.
8. With the same exception, a confirmed command was handed over, and an unsent one never is.
9. Once made, a link allocates nothing, even for a retry, and no bytes from the lead can crash or hang it.
10. A retried command has exactly the bytes and the number that it first had.
11. A link never acts on a frame with a whole wait of silence inside it. For a link, such a stall is damage.
12. A halted link accepts no new command.

## Other rules
### Plain framing
- A message may be empty.
- A frame is counted when its delimiter arrives, even if it became too long well before.
- A frame with several faults is counted under the first that applies: more bytes before its delimiter than `max_frame_size` of the limit (`too_long`), malformed, a message over the limit (also `too_long`), a bad checksum.
- The counts are of what lies between delimiters. Noise that adds a zero to a frame can make two drops of it, and a lost delimiter makes one drop of two frames.
- `encode` asks for all of `max_frame_size`, even if this message's frame would be smaller.
- The encoder writes no empty block after a last full one, but the decoder accepts one.
- The encoder writes no zero in front of a frame, so one that follows noise with no delimiter between them is dropped along with the noise.
- Two delimiters in a row are an idle line, and aren't counted.
- A frame with one wrong COBS code may, very rarely, pass the checksum.
- A count panics after 2^56 frames, and doesn't stop there.
- Native speed comes first. "A few million short messages in seconds" needn't hold in JavaScript.

### The link
- A link is refused if its queue size, wait or tries is zero. Its limit and its run number may be zero.
- A reading goes out at once and only once, even while commands wait. One of 8 bytes takes at most 16 on the lead.
- Commands are copied into the queue and numbered from 1. Only the oldest is on its way, and it takes a place in the queue too.
- A command's first try goes out at once. The next goes out when a whole wait has passed since the last, and time beyond that wait isn't carried over.
- Each command gets one outcome each time that it's queued, in the queue's order. It's *confirmed* when its confirmation arrives, *unconfirmed* a whole wait after its last try, or *unsent* at that moment if it was queued behind an unconfirmed one. Later commands go out as usual, unless the link is halted.
- A link halts only if it's set to. Each time that it reports a command unconfirmed, it's halted until it's resumed, even if a retry is confirmed meanwhile. Readings, retries and receiving go on. Resuming is always allowed, and changes nothing else.
- A retry puts the command that was most recently unconfirmed in the queue again, and returns its number. It uses no new number. The command has all its tries and whole waits afresh, and each of those tries counts as a resend. Unsent commands stay abandoned.
- A retry is refused as nothing to retry if no command has been unconfirmed in this run, or if the link has accepted a command or a retry since the latest was.
- A confirmation of any try of the command that's on its way confirms it, even a try from before a retry. Any other confirmation changes nothing, and isn't counted or kept for a later retry.
- The limit counts the program's own bytes. A message over it is refused as too long, and otherwise a command is refused if the link is halted, or else if the queue is full. A refusal changes nothing, and uses no number.
- A command is handed over and then confirmed, in the same call. A repeat is a command with the run, number and bytes of the last one that was handed over. It's confirmed again, but not handed over.
- A message over the receiver's limit is dropped as too long, and isn't confirmed. An intact frame that isn't in the link's format is a stray, unless it's longer than any that the link accepts, and then it's too long.
- A plain frame that's in the link's format is taken for the link's. So is a frame inside a message, if damage puts a zero on each side of it. That's damage that passes the checksum, for rules 7 and 8.
- Once a link has been told that its own whole wait has passed since it was last fed a byte, any unfinished frame is spoiled, with all that follows up to the next zero. It's counted once, as malformed whatever its length, when that zero arrives. An empty fragment doesn't end a silence.
- When the time and the bytes are given together, the time first counts as silence. Then the bytes are taken in. Last, the time counts against the try that was waiting before the call, if it still is, and never against a newer one.
- Crackle on an idle lead doesn't spoil the link's next frame.
- Either end may restart with a new run number. New commands are never taken for repeats, or confirmed by an earlier run's confirmations. A restarted receiver may be handed a command that its earlier run had.
- Command numbers never wrap. Like a count, they panic at 2^56.
