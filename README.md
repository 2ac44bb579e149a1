# framer
This package tells a program where each message begins and ends on a noisy serial line, such as a pottery kiln's lead. It adds a checksum to each message, and drops and counts whatever arrives damaged. It reads no clock, touches no device, and allocates nothing for a message. You can use it in two ways.

- **Use [plain framing](#plain-framing) when a lost message doesn't matter,** as with a stream of temperatures, or when the line goes only one way. Nothing is sent again.
- **Use a [link](#the-link) when you have to know that a command arrived.** It needs a two-way lead, and gets each command through once or says that it failed.

Read the [limits](#limits-that-could-hurt-you) before you control a kiln with either.

To run an example below, make a program, add this package to it, and put the example in src/main.stet.

    stet new hello tool empty
    cd hello
    stet add PATH/TO/THIS/FOLDER kiln/framer
    stet run

## Plain framing
```stet
import kiln/framer { Decoder }

const max_message_size = 32

fn main() {
  // Write a message at the start of a buffer that has room for its frame.
  var buffer = List.filled(framer.max_frame_size(max_message_size), u8(0))
  message = "1222 C"
  buffer[..message.size].copy_from(message)
  frame_size = framer.encode(edit buffer, message.size)

  // Some noise arrives, and then the frame in two fragments.
  var decoder = Decoder.new(max_message_size)
  noise: [u8] = [0x5a, 0x17, 0]
  for fragment in [noise, buffer[..4], buffer[4..frame_size]] {
    decoder.feed(fragment, received => Console.print(received.utf8_lossy()))  // 1222 C
  }

  Console.print("{decoder.counts.dropped()} dropped")  // 1 dropped
}
```

| Call | What it does |
|-|-|
| `max_frame_size(message_size)` | Returns the buffer size that `encode` needs. That's 6 bytes more than a message of up to 250, and 1 more for each further 254. |
| `encode(edit buffer, message_size)` | Turns the message at the buffer's start into a frame, and returns its size. Fails with `NoRoom` if the buffer is too small. |
| `Decoder.new(max_message_size)` | Allocates the decoder's one buffer, which is 65 bytes more than `max_frame_size`. |
| `decoder.feed(fragment, deliver)` | Calls `deliver` with each message that the fragment completes. The message is only lent, and `deliver` has to catch its own failures. |
| `decoder.counts` | Says how many frames were `delivered`, `malformed`, `too_long` or had a `bad_checksum`. `dropped()` adds up the last three. |

A zero ends each frame, and extra zeros are ignored. Noise with no zero after it spoils the next frame, so send `framer.delimiter` first after a pause or a reconnection. When a stream ends, feed the decoder one, so that any unfinished frame is counted.

## The link
Each end of the lead has a link, and both can send. A *reading* goes out at once, and only once. A *command* is queued, and tried until it's confirmed or its tries run out.

```stet
import kiln/framer/link { Event, Link, Settings }

fn main() {
  // A real program needs a new run number at each start, such as a count that it saves.
  settings = Settings { max_message_size: 32, queue_size: 3, wait_ms: 100, tries: 3, run: 1 }
  var controller = Link.new(settings), to_kiln = List<u8>()
  var kiln = Link.new(settings), to_controller = List<u8>()

  // The first try is lost, so another goes out when its wait is over.
  _ = controller.send_command("hold", event => handle(event, edit to_kiln))
  to_kiln.clear()
  controller.update(100, [], event => handle(event, edit to_kiln))

  kiln.update(100, to_kiln, event => handle(event, edit to_controller))  // command: hold
  kiln.send_reading("1222 C", event => handle(event, edit to_controller))
  controller.update(0, to_controller, event => handle(event, edit to_kiln))
  // command 1 is confirmed
  // reading: 1222 C
}

fn handle(event: Event, edit lead: List<u8>) {
  match event {
    :write(bytes) => lead.extend(bytes)
    :reading(message) => Console.print("reading: {message.utf8_lossy()}")
    :command(message) => Console.print("command: {message.utf8_lossy()}")
    :outcome(number, outcome) => Console.print("command {number} is {outcome.name}")
  }
}
```

| Call | What it does |
|-|-|
| `Link.new(settings)` | Allocates all that the link will need. Fails with a `BadSetting` if the queue size, the wait or the tries is zero. |
| `link.send_reading(message, handle)` | Writes a reading, even while commands wait. Fails with `:too_long` if it's over the limit. |
| `link.send_command(message, handle)` | Copies a command into the queue, and returns its number, from 1. Fails with the first that applies of `:too_long`, `:halted` and `:queue_full`. |
| `link.update(elapsed_ms, fragment, handle)` | Takes the time that has passed and the bytes that arrived in it. It hands over messages, confirms commands, and tries again or gives up after a whole wait. |
| `link.feed(fragment, handle)`, `link.advance(elapsed_ms, handle)` | Take only the bytes, or only the time. Prefer `update`, since with these a pause in your program can abandon the queue, though its confirmation has arrived. |
| `link.retry(handle)` | Sends the latest unconfirmed command again, and returns its number. Fails with `NothingToRetry`. |
| `link.resume()` | Lets a halted link accept commands again. |
| `link.counts()` | Returns the `resends`, `repeats` and `strays`, and the frames that were `malformed`, `too_long` or had a `bad_checksum`. `dropped()` adds up the last three. |

A call that fails changes nothing. `handle` is only lent each event's bytes, and has to catch its own failures. It can't call the link, so to answer a message, keep it until the call returns.

Call `update` often, even with no bytes, and just before each `send_command` and `retry`. Give it all the bytes that have arrived. Make the wait longer than a round trip, including any readings that are ahead on the lead. Give both ends the same limit, since a message over the receiver's is dropped as too long.

### What becomes of a command
Only the oldest command is on its way, and it takes a place in the queue too. Its first try goes out at once. Each command gets one outcome, in order, and one more for each retry.

| Outcome | When | Was it handed over? |
|-|-|-|
| `:confirmed` | Its confirmation arrived. The next command goes out at once. | Yes, it was. |
| `:unconfirmed` | A whole wait passed after its last try. | Perhaps, and a slow lead may still bring it. |
| `:unsent` | It was queued behind an unconfirmed one, and is abandoned at that moment. | No, and it never will be. |

**For a "Try again" button, call `retry`.** The command goes out at once with the same bytes and number, and isn't handed over again if the receiver's run already has it. Retry before you give the link another command. There's nothing to retry once it has accepted a newer command or a retry, or if no command has been unconfirmed in this run.

**For a schedule, set `halts: true`.** Otherwise later commands still go out, and the schedule can go on with steps missing. Such a link halts each time that it reports a command unconfirmed, and refuses new commands until you call `resume`, even if a retry is confirmed. To carry on, retry until the command is confirmed, resume, and give the steps after it again.

**At each start, give a link a 32-bit run number that its end has never used.** Either end may start again while the other carries on, and the two may have the same number.

## Limits that could hurt you
- **A reused run number can confirm a command that was never handed over.** A command with the run, number and bytes of the last one that was handed over is taken for a repeat. And a late confirmation from the earlier run confirms the new command of that number, even if that was lost.
- **A restarted receiver may be handed a command that its earlier run had,** since it remembers nothing. That can happen if it restarts while the sender is still trying, or at any time before a retry. Prefer commands that are safe to repeat, such as "ramp to 1222 C" and not "go up 10 C".
- **The lead mustn't echo or reorder bytes,** though it may lose, damage, delay and chop them up. A link that hears its own bytes is handed its own command, and reports it confirmed. One that hears them out of order can be handed a command twice, or out of order.
- **One wrong code byte can make another message's valid frame.** The code bytes are those that stuffing adds. For example, `01 01 03 78 23 01 02 41 06 01 63 01 01 02 08 02 41 02 ff 01 01 01 00` is also valid if it starts with `0b`, and a link would confirm a command that was changed that way. Random damage should pass the checksum about once in four billion times, but that's neither proved nor tested. The checksum is no defense against forgery.
- **A logged command can be obeyed after damage,** far more often than that. Say that a reading holds the 24 bytes that a link writes for the command "heat". If the 4th and 27th bytes on the lead short to zero, an intact frame lies between them, and the receiver is handed that command. So log or relay raw traffic as text, such as hex.
- **A pause of a whole wait inside a frame spoils it,** even if the pause was your program's and not the lead's. That stops a command that lost only its last zero from being handed over a day later. It works only if you tell the link the time, even one that only receives, and feed it bytes as they arrive, since it can't see a pause inside one fragment. A plain decoder sees no pauses at all.
- **A negative time panics,** so use a clock that never goes back. A count or a command's number also panics at 2^56, and never wraps.

## On the wire
A frame is the message and its checksum, with every zero removed by consistent-overhead byte stuffing (COBS), and then one zero. The checksum is the CRC-32C of `kiln` followed by the message, in four bytes, lowest first. For example, `11 00 22` is sent as `02 11 04 22 3c 19 02 5d 00`.

A link writes a zero and then the frame of a packet, so crackle on an idle lead is dropped by itself. A run has 4 bytes and a number has 8, lowest first. A packet of over 250 bytes may take 1 more on the lead for each further 254.

| Packet | Its bytes | On the lead | Example, for command 1 of run 7 |
|-|-|-|-|
| Reading | `f5`, message | 8 more than the message | `1222 C` is `00 0c f5 31 32 32 32 20 43 20 c7 78 b8 00` |
| Command | `f6`, its sender's run, number, message | 20 more than the message | `hold` is `00 03 f6 07 01 01 02 01 01 01 01 01 01 01 09 68 6f 6c 64 40 08 be fa 00` |
| Confirmation | `f7`, the command's run and number | 20 | `00 03 f7 07 01 01 02 01 01 01 01 01 01 01 05 7b ba 5d b6 00` |

## The demo, and speed
    stet build demo/main.stet -o tmp/demo
    tmp/demo
    tmp/demo --messages 1000000 --commands 1000 --noise 50 --seed 7

The demo charts a simulated firing as it's heard over a noisy lead. It then times five million messages on a clean lead and a noisy one, and has two links send each other 100,000 commands. It exits with 1 if a rule was broken.

On one core of a busy 2 GHz Xeon, bench/stream.stet encodes a short message in 36 ns and decodes it in 49 ns, and needs under 0.5 MB. Messages of 8 to 16 bytes are the fastest, and bench/main.stet times other sizes. Time what `stet build` makes, or use `stet run --release`, since a plain `stet run` and JavaScript are many times slower.

## What's proved, and what's only tested
The proofs hold for messages and fragments of any size. They're about the source, take the claims of Stet's own library as given, and leave out what your `deliver` or `handle` does. To check them and the tests, run `stet prove --thorough` and `stet test --thorough --scripts`.

**These are proved of plain framing,** against the format in proofs/wire.stet, which shares no code with the package.
- `encode` writes exactly that format's frame, which has no zero but its last byte, and touches nothing beyond `max_frame_size`. It fails exactly when the buffer is smaller, and then changes nothing.
- What a decoder delivers and counts doesn't depend on how the stream is chopped up. Each frame is counted once, when its delimiter arrives.
- On a clean line, every message within the limit comes out as it went in, once and in order. After any noise, the first intact frame that follows a delimiter gets through, if it's within the limit.
- A message is delivered only if it's within the limit, and the bytes since the last delimiter are exactly its frame, or that frame with an empty block at its end.
- A frame is dropped if just one byte of its message or checksum is wrong. That leaves out code bytes, and a byte that turns to zero on the line.
- `encode` and `feed` never allocate or hang, and never panic before a count reaches 2^56. So a program that calls `feed` can say `must only panic explicitly`, but not `must not panic`.

**These are proved of the link's parts.** The first four are about whole packets, and the first two assume new run numbers and a lead that doesn't echo or reorder.
- No command is handed over changed, out of order, or twice to one run of the receiver. A confirmed command was handed over, and an unsent one never is. That holds through lost and delayed packets, retries and restarts.
- A halted link accepts no new command. Until a link that's set to halt is first resumed or starts again, none of that run's commands is handed over unless the one before it was.
- A retry is accepted exactly when there's a command to retry, and sends it with the number and the bytes that it first had.
- Each call but `update` refuses, sends, hands over and reports just what this page describes.
- After a whole wait of silence, what's decoded depends on no earlier byte. A shorter silence spoils nothing.
- A packet is written as a zero and the frame of the bytes above, and only those bytes read back as that packet. An 8-byte reading takes at most 16 on the lead.
- Once a link is made, no call allocates, hangs or panics, whatever bytes it's fed, but for the last of the limits above.

**These are only tested.**
- The format is the usual COBS and CRC-32C, and the built vector code gives the source's answers on the processor that runs the tests.
- link.stet joins the link's parts correctly, so that the first five points hold for the bytes and events that your program sees. Two links are compared, call by call, with a slow, plain one, over a lead that damages, delays and chops up bytes.
- `update` takes in the bytes before it counts the time against a try, and counts none against a newer one.
- A new link uses the settings that you gave it, and its numbers start at 1.
- A link's counts are right, and one call's events come in the right order.
- Messages and commands of 16 MB get through, and so does a queue of a million. The demo breaks no rule.

## Which files run
A program imports framer.stet or link.stet. The other .stet files beside them are the code that those two run, except for package.stet and proved.stet.

- Plain framing is feeding.stet, judging.stet and delimiters.stet for the decoder, with cobs.stet, short.stet, rows.stet and checksum.stet for the bytes.
- A link is protocol.stet, sender.stet and receiver.stet for its rules, with listener.stet, packet.stet, ring.stet and slot.stet.
- proved.stet and all of proofs/ only prove, and never run.
- The .tests files, link_tests/ and test/ are the tests.

NOTES.md has the finer rules that this page leaves out.
