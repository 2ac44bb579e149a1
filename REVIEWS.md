# Reviews

## 2027-01-06, at 4459614
No bug was found in the code. One piece of README.md's advice was wrong.

### What was tried
- A caller that added the package was compared, call by call, with a separate Python model. They agreed in plain, `--dev`, `--min` and `--no-avx512` builds, on:
  - 270,000 framed messages, with limits from 0 to 1,100, buffers a byte too small, damage, chopping, and frames inside messages.
  - 900,000 steps of two links, with 16,828 accepted retries, restarts, unequal limits, the lowest and highest run numbers, and the longest waits.
- Commands of 16 MB and 64 MB, with eight spacings of zeros, were retried and fed in fragments from one byte up. The slowest took 0.3 s. One command was retried five million times in 0.5 s, and was handed over once.
- README.md's two examples print what they say.
- The demo broke no rule in 720 small runs with noise from 0 to 100, or with 100 million messages and a million commands at noise 100.
- Not tried: a release build, JavaScript, or another processor.

### Wrong advice in README.md
It said to call `advance` "at least just before each `send_command` and `feed`", which leaves out `retry`.
- **Input:** With a wait of 100 and 1 try, "a" is unconfirmed. The program retries 5,000 ms later. After 10 ms more it calls `advance(5010)`, as advised, and feeds the confirmation.
- **Right answer:** 1 confirmed, since a retry has its whole waits afresh.
- **What happened:** 1 unconfirmed, 10 ms after the retry. With 3 tries, it costs a needless resend. With an `advance` just before the retry, both come out right. The next commit corrects the sentence.

### Gaps for the owner to decide
README.md or NOTES.md names each of these. Each was tried, and could hurt a user.
1. **A reused run number loses a command, and calls it confirmed.** A's "heat" is confirmed as number 1 of run 7. A restarts as run 7, and is given "stop". B is handed nothing, and A reports 1 confirmed. The only sign is B's count of repeats. The program has broken its promise, but so would one that copies README.md's `run: 1` and misses the comment above it.
2. **A retry can hand a command over again, however much later.** B is handed "up 10", but its confirmation and A's other tries are lost. A day later B restarts, and A retries. B is handed "up 10" again. The tickets allow this, but README.md warned only of a restart "while the sender is still trying". The next commit widens that warning.
3. **A lead that echoes confirms commands that never arrived.** If A is fed its own bytes, it's handed its own "a", and reports 1 confirmed. The link's ticket rules such a lead out.
4. **One wrong byte can change a command that's then confirmed.** A is given `00 00 78 23 00 00 41 00 01 63 01 01 02 00 02 41 02 ff 01 01 01 00`, and the 15th byte on the lead turns from `01` to `0b`. B is handed `01 03 78 23 01 02 41 06 01 63 00 00 00 08 00 41 00 ff 00 00 00 00`. The command was built from README.md's example, and the owner has already accepted such damage.
5. **A message that holds a link's bytes can be obeyed after damage.** A sends, as a reading, the 24 bytes that a link writes for the command "heat". On a clean lead it's just a reading. If the 4th and 27th bytes on the lead short to zero, B counts 2 malformed frames, and is handed the command "heat". That's far likelier than once in four billion, for a program that logs or relays raw traffic over a link.
6. **Any newer command ends the chance to retry.** "a" is unconfirmed, and A is given "b". A retry is refused, both before and after "b" is confirmed. So a program that polls by commands would seldom have a working "Try again". This is NOTES.md's open question, and refusing is what keeps commands in order.
