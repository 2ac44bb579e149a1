# Notes

## Open questions about the spec
- **Does a frame that follows noise, with no delimiter between them, have to get through?** SPEC.md promises only the first intact frame *after* a delimiter, and uses zero to mark a frame's end. So the encoder writes no zero in front, and such a frame is dropped along with the noise. A sender that wants more can send a zero first.
- **Are two delimiters in a row a malformed frame?** Taken as no: it's an idle line, and isn't counted.
- **Does "a few million short messages in seconds" have to hold in JavaScript?** Taken as no. The demo passes a million in about 0.1 s when it's built, 2 s under a plain `stet run`, and 10 s in node. Putting plain code beside the vector code, under `has_vectors()`, should speed up JavaScript, but users' native builds would lose the vector code unless they're verified.
- **Should a count stop at 2^56 frames, and not panic?** Taken as no, since no line gets that far. But the guard keeps a program that says `must not panic` from being released if it calls `feed`. A count that stopped would remove that guard.
- **Does every frame with one wrong byte have to be dropped?** Taken as no, since SPEC.md leaves the checksum to the builder. It covers the message, so a wrong COBS code changes several bytes, and very rarely they pass. A checksum of the stuffed bytes could catch every wrong code, but would change the format.

## Rules that must always hold
1. On a clean line, every message comes out exactly as it went in, once and in order, however the stream is chopped up.
2. A frame has no zero but its last byte, and fits in the room that was calculated for it. Nothing beyond that room is touched.
3. A frame that's malformed, too long or fails its checksum is never delivered, and is counted once.
4. Whatever noise came before, the first intact frame after a delimiter gets through.
5. No bytes from the line can crash or hang the decoder, or make its buffer grow.
6. Encoding or decoding a frame allocates nothing.

## Other rules
- A message may be empty.
- A frame is counted when its delimiter arrives, even if it became too long well before.
- A frame with several faults is counted under the first that applies: more bytes before its delimiter than `max_frame_size` of the limit (`too_long`), malformed, a message over the limit (also `too_long`), a bad checksum.
- The counts are of what lies between delimiters. Noise that adds a zero to a frame can make two drops of it, and a lost delimiter makes one drop of two frames.
- `encode` asks for all of `max_frame_size`, even if this message's frame would be smaller.
- The encoder writes no empty block after a last full one, but the decoder accepts one.
