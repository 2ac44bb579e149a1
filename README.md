# framer
Tells a program where each message begins and ends on a noisy serial line, such as a pottery kiln's lead. It appends a checksum, removes every zero by consistent-overhead byte stuffing (COBS), and ends the frame with a zero. Encoding happens in your buffer, and the decoder takes whatever fragments arrive. Neither allocates for a frame.

On top of that, a [link](#the-link) gets each command through once, or says that it failed.

Add the package with `stet add PATH/TO/THIS/FOLDER kiln/framer`, and then:

```stet
import kiln/framer { Decoder }

const max_message_size = 32

fn main() {
  // Write a message at the start of a buffer that has room for its frame.
  var buffer = List.filled(framer.max_frame_size(max_message_size), u8(0))
  message = "1222 C"
  buffer[..message.size].copy_from(message)
  frame_size = framer.encode(edit buffer, message.size)

  // Some noise arrives, and then the frame in two fragments.
  var decoder = Decoder.new(max_message_size)
  noise: [u8] = [0x5a, 0x17, 0]
  for fragment in [noise, buffer[..4], buffer[4..frame_size]] {
    decoder.feed(fragment, received => Console.print(received.utf8_lossy()))  // 1222 C
  }

  Console.print("{decoder.counts.dropped()} dropped")  // 1 dropped
}
```

| Call | What it does |
|-|-|
| `max_frame_size(message_size)` | The buffer size that `encode` needs: 6 bytes more than a message of up to 250, and 1 more for each further 254. |
| `encode(edit buffer, message_size)` | Turns the message at the buffer's start into a frame, and returns its size. Fails with `NoRoom` if the buffer is too small. |
| `Decoder.new(max_message_size)` | Allocates the decoder's one buffer, which is 65 bytes more than `max_frame_size`. |
| `decoder.feed(fragment, deliver)` | Calls `deliver` with each message that the fragment completes. The message is only lent, and `deliver` has to catch its own failures. |
| `decoder.counts` | How many frames were `delivered`, `malformed`, `too_long` or had a `bad_checksum`. `dropped()` adds up the last three. |

Noise with no zero after it spoils the next frame. Extra zeros are ignored, so after a pause or a reconnection, send `framer.delimiter` first. When a stream ends, feed the decoder one, to have any unfinished frame counted.

## On the wire
A frame is `COBS(message + checksum) + 0`. The checksum is the CRC-32C of `kiln` followed by the message, in four bytes, lowest first. Without that prefix, four zeros would pass as an empty message. For example, `11 00 22` is sent as `02 11 04 22 3c 19 02 5d 00`.

Random damage should get past the checksum about once in four billion times. It's no defense against forgery, and plain framing sends nothing again.

## The link
Each end of a two-way lead has a link, and both can send. A *reading* goes out at once, and once only. A *command* is queued, and tried until it's confirmed or its tries run out. The lead may lose, damage, delay and chop up bytes, but mustn't reorder or echo them.

```stet
import kiln/framer/link { Event, Link, Settings }

fn main() {
  // A real program needs a new run number at each start, such as a count that it saves.
  settings = Settings { max_message_size: 32, queue_size: 3, wait_ms: 100, tries: 3, run: 1 }
  var controller = Link.new(settings), to_kiln = List<u8>()
  var kiln = Link.new(settings), to_controller = List<u8>()

  // The first try is lost, so another goes out when its wait is over.
  _ = controller.send_command("hold", event => handle(event, edit to_kiln))
  to_kiln.clear()
  controller.update(100, [], event => handle(event, edit to_kiln))

  kiln.update(100, to_kiln, event => handle(event, edit to_controller))  // command: hold
  kiln.send_reading("1222 C", event => handle(event, edit to_controller))
  controller.update(0, to_controller, event => handle(event, edit to_kiln))
  // command 1 is confirmed
  // reading: 1222 C
}

fn handle(event: Event, edit lead: List<u8>) {
  match event {
    :write(bytes) => lead.extend(bytes)
    :reading(message) => Console.print("reading: {message.utf8_lossy()}")
    :command(message) => Console.print("command: {message.utf8_lossy()}")
    :outcome(number, outcome) => Console.print("command {number} is {outcome.name}")
  }
}
```

| Call | What it does |
|-|-|
| `Link.new(settings)` | Allocates all that the link will need. Fails with a `BadSetting` if the queue size, the wait or the tries is zero. |
| `link.send_reading(message, handle)` | Writes a reading, even while commands wait. Fails with `:too_long` if it's over the limit. |
| `link.send_command(message, handle)` | Copies a command into the queue, and returns its number, from 1. Fails with the first that applies of `:too_long`, `:halted` and `:queue_full`, and then changes nothing. |
| `link.retry(handle)` | Puts the latest unconfirmed command [in the queue again](#trying-again), and returns its number. Fails with `NothingToRetry`, and then changes nothing. |
| `link.resume()` | Lets a [halted](#halting) link accept commands again. It's always allowed, and changes nothing else. |
| `link.update(elapsed_ms, fragment, handle)` | Takes the time that has passed and the bytes that arrived in it, together. **Prefer it to the next two.** |
| `link.feed(fragment, handle)` | Takes bytes from the lead. It hands over each message, confirms each command, and takes in confirmations. |
| `link.advance(elapsed_ms, handle)` | Says how much time has passed since the link was last told. If a whole wait has passed since a try, it writes one more or gives up. The time also counts as [silence](#silence-inside-a-frame). |
| `link.counts()` | The `resends`, `repeats` and `strays`, and the frames that were `malformed`, `too_long` or had a `bad_checksum`. `dropped()` adds up the last three. |

`handle` is given each `Event`. Its bytes are only lent, and it has to catch its own failures. It can't call the link, so to answer a message, keep it until the call returns.

The link reads no clock. So call `update` often, even with no bytes, and just before each `send_command` and `retry`. Give it all the bytes that have arrived. Make the wait longer than a round trip, including any readings that are ahead on the lead.

In an `update`, the time first counts as silence. Then the bytes are taken in. Last, the time counts against the try that was waiting before the call, if it still is, and never against a newer one. So a confirmation that came while your program was busy still counts, where a separate `advance` and `feed`, in either order, could abandon the queue. **A long pause inside a frame still spoils it,** even if the pause was your program's and not the lead's.

Only the oldest command is on its way, and it takes a place in the queue too. Each gets one outcome, in order, and one more for each retry:

| Outcome | When | Was it handed over? |
|-|-|-|
| `:confirmed` | Its confirmation arrived. The next command goes out at once. | Yes |
| `:unconfirmed` | A whole wait passed after its last try. A late confirmation changes nothing, unless a retry has put it on its way again. | Perhaps, and a slow lead may still bring it |
| `:unsent` | It was queued behind an unconfirmed one, and is abandoned at that moment. | No |

Commands that are given after that go out as usual, unless the link [halts](#halting). A message over the receiver's limit is dropped as too long and isn't confirmed, so give both ends the same limit.

### Silence inside a frame
For a link, a stall inside a frame is damage. Once it has been told that a whole wait (its own) has passed since it was last fed a byte, any unfinished frame is spoiled, along with whatever follows up to the next zero. It's counted once, as malformed whatever its length, when that zero arrives. An empty fragment doesn't end a silence, and a silence between frames does no harm.

**A receiver must be told the time too,** even if it never sends a command. Otherwise a command that lost only its last zero is handed over when the next zero comes, even a day later. The link can't see a silence inside one fragment, so feed it bytes as they arrive.

### Trying again
For a "Try again" button, call `link.retry`. The link has kept the command that it most recently reported as unconfirmed, and writes it at once, with the same bytes and number. If the receiver's run already has it, it's confirmed, and isn't handed over again.

From there it's like any other command. It takes a place in the queue, has all its tries and whole waits afresh, and may be retried again if it's unconfirmed again. Each of its new tries counts as a resend, including the first. A confirmation of any of its tries, old or new, confirms it, unless that arrived before the retry. Unsent commands stay abandoned.

**Retry before you give the link another command.** A newer one goes out at once, and after it the older could be handed over out of order or twice. So there's nothing to retry if the link has accepted a command or a retry since the latest was unconfirmed, or if none has been in this run. Readings, refused commands and whatever the link receives make no difference.

### Halting
**For a schedule, set `halts: true`.** A link only abandons what's in its queue, so without it, a longer schedule can go on with steps missing. It's off unless you ask for it.

Each time such a link reports a command unconfirmed, it's halted, and refuses new commands as `:halted`. Readings, retries and receiving go on as usual. It stays halted until you call `link.resume`, even if a retry is confirmed meanwhile, since the unsent steps are still missing. To carry on, retry until the command is confirmed, resume, and give the rest again from the step after it. A link that has started again isn't halted.

### Restarts and numbering
Either end may start again, and the other just carries on. Each start needs a 32-bit run number that this end has never used. The two ends may have the same one.

A command is a repeat only if its run, number and bytes all match the last one that was handed over. Even so, **with a reused run number, a command can be confirmed and never handed over:**
- If it has the same number and bytes as the last one that was handed over, it's taken for a repeat.
- A confirmation has only a run and a number. So a late one from the earlier run confirms the new command of that number, even if that was lost.

**A restarted receiver remembers nothing, so it may be handed a command that its earlier run had.** That can happen if it restarts while the sender is still trying, or at any time before a retry. Prefer commands that are safe to repeat, such as "ramp to 1222 C" and not "go up 10 C".

Numbers are sent whole and never wrap, so no outage is too long. One run can be given 2^56 - 1 commands, and the next would panic, as a count does.

### The link's bytes
The link writes a zero and then a plain frame, so crackle on an idle lead is dropped by itself. The frame's message is one of these packets. A run has 4 bytes and a number has 8, lowest first.

| Packet | Its bytes | On the lead | Example, for command 1 of run 7 |
|-|-|-|-|
| Reading | `f5`, message | 8 more than the message | `1222 C` is `00 0c f5 31 32 32 32 20 43 20 c7 78 b8 00` |
| Command | `f6`, its sender's run, number, message | 20 more than the message | `hold` is `00 03 f6 07 01 01 02 01 01 01 01 01 01 01 09 68 6f 6c 64 40 08 be fa 00` |
| Confirmation | `f7`, the command's run and number | 20 | `00 03 f7 07 01 01 02 01 01 01 01 01 01 01 05 7b ba 5d b6 00` |

A packet of over 250 bytes may take 1 more for each further 254. Any other intact frame is a stray, unless it's longer than a command could be, and then it's too long. A plain frame that happens to hold a packet is taken for one, but no UTF-8 text does.

**Log or relay raw traffic as text, such as hex.** A message that holds a link's bytes can be obeyed after damage, far more often than once in four billion times. Say that a reading holds the 24 bytes that a link writes for the command "heat". If the 4th and 27th bytes on the lead short to zero, what lies between them is an intact frame, and the receiver is handed that command.

## The demo
    stet build demo/main.stet -o tmp/demo
    tmp/demo
    tmp/demo --messages 1000000 --commands 1000 --noise 50 --seed 7

A simulated kiln runs a glaze firing, over a lead that flips bits, loses bytes, shorts to zero and crackles. The demo charts the firing as it's heard, and then sends five million messages down a clean lead and a noisy one, checking each. Each lead takes about half a second, simulation included.

Then a controller and a kiln each send 100,000 commands through a link, and a reading every 20 ms, over the noisy lead. The demo reports their outcomes and any rule that was broken, and exits with 1 if one was.

## Speed
bench/stream.stet sends 100 million kiln messages, nine in ten of them readings of 8 to 16 bytes, in fragments of 1 to 256 bytes. On one core of a busy 2 GHz Xeon, encoding takes 36 ns a message and decoding 49 ns, which includes the caller's writing and reading it. The whole program needs under 0.5 MB. bench/main.stet times other sizes.

Messages of 8 to 16 bytes are the fastest, since each is stuffed or unstuffed in one vector, with no branch on its zeros. Time what `stet build` makes, or use `stet run --release`. A plain `stet run` and JavaScript run vector code a lane at a time, and are many times slower.

## How sure it is
### Plain framing
wire.stet states the format, and what a receiver should make of any stream, in 80 lines that share no code with the package. The code is proved to do just that on every path, whatever the size of the message or the fragment. laws.stet proves what follows from the format, and proved.stet joins the two, from `encode` through to the decoder. proofs/ has the lemmas.

**Proved**
- `encode` writes exactly the frame above, which has no zero but its last byte and fits in `max_frame_size`. The bytes beyond that size are untouched. It fails exactly when the buffer is smaller, and then changes nothing, and its `NoRoom` has both sizes.
- What a decoder delivers and counts depends only on its limit and the stream, and not on how that's chopped up.
- On a clean line, every message that's within the limit comes out as it went in, once and in order, and nothing is dropped.
- The first intact frame after a delimiter gets through if its message is within the limit, whatever comes before it or after it, and wherever in a fragment that delimiter is.
- A message is delivered only if it's within the limit, and the bytes since the last delimiter are exactly its frame, or that frame with an empty block at its end.
- Each frame is counted once, when its delimiter arrives, and under the name that wire.stet gives it. An idle line isn't counted.
- A frame is always dropped if just one byte of its message or checksum is wrong. That leaves out a byte that turns to zero on the line, and the code bytes that stuffing adds.
- No message or stream makes `encode` or `feed` panic or loop forever, neither allocates, and the decoder's buffer never changes size. A count would panic after 2^56 frames, so a program that calls `feed` can say `must only panic explicitly`, but not `must not panic`.

**Where the proofs stop**
- They leave out what your `deliver` does. What's delivered is proved with one that keeps a copy of each message, and the last point above with one that does nothing.
- Other damage, including one wrong code byte, can turn a frame into another message's valid frame. For example, `01 01 03 78 23 01 02 41 06 01 63 01 01 02 08 02 41 02 ff 01 01 01 00` is also valid if it starts with `0b`. How seldom that happens is neither proved nor tested.
- They're about the source, and take the claims of Stet's own library as given, such as that `crc.crc32c` is CRC-32C.

**Only tested**
- That wire.stet is the usual COBS and CRC-32C. The code is compared with frames that were worked out by hand, and with the slow, plain versions in plain.tests.
- That the built vector code gives the source's answers, on the processor that runs the tests. test/optimized.sh compares it with the plain versions at each message size up to 530, and on both sides of each limit where the path changes. test/stream.sh checks it on 100 million messages.
- Messages of 16 MB, intact and damaged, in test/large.stet.
- The demo.

### Links
protocol.stet has the link's rules, in terms of packets, and link.stet turns those into frames and back. The proofs of those rules are about whole packets: link_calls.stet covers each call, and link_history.stet two ends that are joined by a lead. listener.stet has the rule on silence, and link_silence.stet its proofs.

**Proved**
- No command is handed over changed, out of order, or twice to one run of the receiver. A confirmed command was handed over, and an unsent one never is. That holds through lost and delayed packets, retries and restarts, so long as each start has a new run number, and the lead doesn't reorder or echo.
- A retry is accepted exactly when a command has been unconfirmed in this run, and no command or retry has been accepted since. It sends that command, with the number and the bytes that it first had.
- A link that's set to halt accepts no new command from when it reports one unconfirmed until it's resumed. Until it's first resumed or starts again, none of that run's commands is handed over unless the one before it was, on the same terms as the first point.
- Each call but `update` refuses, sends, hands over and reports just what [The link](#the-link) describes, including what it takes for a repeat. A refusal changes nothing, and nor does a confirmation of a command that isn't on its way.
- After a whole wait of silence, what's decoded depends on no earlier byte. If a frame was unfinished, just the bytes up to the next zero go with it. A shorter silence spoils nothing.
- A packet is encoded as a zero and the frame of the bytes above, and an 8-byte reading takes at most 16. Those bytes read back as that packet, and no others do.
- Once a link is made, no call allocates, loops forever or panics, whatever bytes it's fed, until a count or a command's number reaches 2^56. This leaves out what your `handle` does, and a negative time, which panics when it's passed to `advance` or `update`. So use a clock that never goes back.

**Only tested**
- That link.stet joins those parts correctly, so that the first five points hold for the bytes and events that your program sees. two_ends.tests runs two links over a lead that damages, delays and chops up bytes, with restarts, retries and halts, and compares every call with the slow, plain link in plain_link.tests. Damage that passes the checksum can break those rules, as with [a logged command](#the-links-bytes).
- That `update` takes its three steps in order, and counts no time against a newer try.
- That a new link uses the settings that you gave it, and that its numbers start at 1.
- The order of different kinds of event within one call, and the counts.
- Commands of 16 MB and a queue of a million, each with a retry, and a command of 16 MB that stalls, in test/large_link.stet.
