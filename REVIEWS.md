# Reviews

## 2027-01-06, at 4459614
No bug was found in the code. One piece of README.md's advice was wrong.

### What was tried
- A caller that added the package was compared, call by call, with a separate Python model. They agreed in plain, `--dev`, `--min` and `--no-avx512` builds, on:
  - 270,000 framed messages, with limits from 0 to 1,100, buffers a byte too small, damage, chopping, and frames inside messages.
  - 900,000 steps of two links, with 16,828 accepted retries, restarts, unequal limits, the lowest and highest run numbers, and the longest waits.
- Commands of 16 MB and 64 MB, with eight spacings of zeros, were retried and fed in fragments from one byte up. The slowest took 0.3 s. One command was retried five million times in 0.5 s, and was handed over once.
- README.md's two examples print what they say.
- The demo broke no rule in 720 small runs with noise from 0 to 100, or with 100 million messages and a million commands at noise 100.
- Not tried: a release build, JavaScript, or another processor.

### Wrong advice in README.md
It said to call `advance` "at least just before each `send_command` and `feed`", which leaves out `retry`.
- **Input:** With a wait of 100 and 1 try, "a" is unconfirmed. The program retries 5,000 ms later. After 10 ms more it calls `advance(5010)`, as advised, and feeds the confirmation.
- **Right answer:** 1 confirmed, since a retry has its whole waits afresh.
- **What happened:** 1 unconfirmed, 10 ms after the retry. With 3 tries, it costs a needless resend. With an `advance` just before the retry, both come out right. The next commit corrects the sentence.

### Gaps for the owner to decide
README.md or NOTES.md names each of these. Each was tried, and could hurt a user.
1. **A reused run number loses a command, and calls it confirmed.** A's "heat" is confirmed as number 1 of run 7. A restarts as run 7, and is given "stop". B is handed nothing, and A reports 1 confirmed. The only sign is B's count of repeats. The program has broken its promise, but so would one that copies README.md's `run: 1` and misses the comment above it.
2. **A retry can hand a command over again, however much later.** B is handed "up 10", but its confirmation and A's other tries are lost. A day later B restarts, and A retries. B is handed "up 10" again. The tickets allow this, but README.md warned only of a restart "while the sender is still trying". The next commit widens that warning.
3. **A lead that echoes confirms commands that never arrived.** If A is fed its own bytes, it's handed its own "a", and reports 1 confirmed. The link's ticket rules such a lead out.
4. **One wrong byte can change a command that's then confirmed.** A is given `00 00 78 23 00 00 41 00 01 63 01 01 02 00 02 41 02 ff 01 01 01 00`, and the 15th byte on the lead turns from `01` to `0b`. B is handed `01 03 78 23 01 02 41 06 01 63 00 00 00 08 00 41 00 ff 00 00 00 00`. The command was built from README.md's example, and the owner has already accepted such damage.
5. **A message that holds a link's bytes can be obeyed after damage.** A sends, as a reading, the 24 bytes that a link writes for the command "heat". On a clean lead it's just a reading. If the 4th and 27th bytes on the lead short to zero, B counts 2 malformed frames, and is handed the command "heat". That's far likelier than once in four billion, for a program that logs or relays raw traffic over a link.
6. **Any newer command ends the chance to retry.** "a" is unconfirmed, and A is given "b". A retry is refused, both before and after "b" is confirmed. So a program that polls by commands would seldom have a working "Try again". This is NOTES.md's open question, and refusing is what keeps commands in order.

## 2027-01-06, at b89a6fd
A second review, of what the first left out. No bug was found. There are three more gaps for the owner.

### What was tried
- A caller that added the package was compared with a new Python model, over 1.1 million calls. They agreed in plain and release builds for x86-64, JavaScript and Wasm, and valgrind found no fault in the native release. The calls had:
  - 6,336 messages that were built to give their checksums each of the 16 patterns of zero bytes, at each size from 4 to 99 and around the ends of three full blocks.
  - Every wrong value of every byte of ten frames, including code bytes and delimiters. None of the 69,870 was delivered.
  - Decoders that were copied in the middle of a frame and put back later, and message sizes up to 2^56 - 1 that were refused for lack of room.
  - 120,000 steps of two links, with 2,517 accepted retries, and with waits and received numbers beyond JavaScript's 2^53.
- In five frames, every stretch was lost, doubled, or overwritten with `00`, `01` or `ff`. A line was stuck at each nonzero byte, for 1 to 599 bytes. No wrong message came out.
- Two processes talked over damaged pipes that dropped out, on the real clock, with handlers that waited in the middle of a write. Each had its 1,000 commands handed over once and in order, with 387 retries between them.
- Links with limits from 0 to 5,000 allocated nothing when one's handler fed the other. A program that says `must only panic explicitly`, and makes every call, can be released.
- The package's 90 tests pass as JavaScript and as Wasm, and `stet release` passes. The demo gives the same counts in JavaScript, and refuses options that are out of range.
- Node 22 crashed when its `node:wasi` ran the Wasm, until it was given `--no-turbo-fast-api-calls`. It also crashed on a program without this package.
- Not tried: a real serial port, or `stet verify`, a Mac or Windows, whose tools weren't installed. The caller builds for arm64 and RISC-V, but couldn't be run on them.

### More gaps for the owner to decide
The tickets allow each of these. Each was tried, and could hurt a user. The links have the tickets' usual settings.

7. **An unconfirmed command can be handed over a day later, on an instant lead and with no retry.** A is given "heat". The lead is cut after 23 of that try's 24 bytes, so B lacks only the last zero. A reports 1 unconfirmed at 300. A day later the lead is mended, and A sends a reading. B is handed "heat" and then the reading, and A reports nothing. So an operator who saw that the kiln stayed cold may find it heating the next day. README.md warns only that "a slow lead may still bring it". Its advice to feed a zero when a stream ends is given for plain framing, and only for the sake of the counts.
8. **A schedule that's longer than the queue can go on with steps missing.** The lead is cut. A is given steps 1, 2 and 3, and refuses step 4 as its queue is full. At 300 it reports 1 unconfirmed, and 2 and 3 unsent. The lead is mended, and the program offers step 4 again, as the demo does after `:queue_full`. B is handed step 4 alone, and a retry of step 1 is then refused. The link abandons only what was in its queue, so the program has to stop the rest itself. README.md says only that later commands "go out as usual".
9. **A pause in the sending program can abandon a schedule on a perfect lead.** With 1 try, A is given "a" and "b". B is handed "a" and confirms it at once, but A's program is busy for 120 ms. It then calls `advance(120)` and `feed`, in the order that README.md advises. A reports 1 unconfirmed and 2 unsent. The other order is no better: A reports 1 confirmed, writes "b", and at once reports 2 unconfirmed. So the wait has to cover the program's own pauses too, where README.md names only the round trip and the readings ahead on the lead.
