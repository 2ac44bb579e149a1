// A controller and a kiln send each other commands and readings, each through a link of its own.
import framer
import link { Counts, Event, Link, Settings }
import ./ledger { Ledger }
import ./lead { Lead }

// How long bytes take to cross the lead, which is also the time between readings.
const step_ms = 20

const settings = Settings { max_message_size: 32, queue_size: 3, wait_ms: 100, tries: 3, run: 1 }

// What became of the messages that one end sent, and what its link counted.
pub data Report { ledger: Ledger, counts: Counts }

// All that goes one way.
type Direction { lead: Lead, fragments: List<List<u8>> = [], ledger: Ledger = Ledger.new() }

// Runs until each end has sent this many commands, and has had all their outcomes.
pub fn run(command_count: u32, fault_chance: F64, seed: Int) -> (Report, Report) {
  var controller = new_link(), to_kiln = Direction { lead: Lead.new(fault_chance, seed) }
  var kiln = new_link(), to_controller = Direction { lead: Lead.new(fault_chance, ~seed) }

  // Even if every command used all its tries, this would be time enough.
  for _ in 0..(Int(command_count) * settings.tries + 1) * settings.wait_ms / step_ms {
    finished = min(to_kiln.ledger.outcomes.size, to_controller.ledger.outcomes.size)
    if finished >= command_count { break }

    take_turn(edit controller, edit to_kiln, edit to_controller, command_count)
    take_turn(edit kiln, edit to_controller, edit to_kiln, command_count)
  }

  finish(edit controller, edit to_kiln, edit to_controller)
  finish(edit kiln, edit to_controller, edit to_kiln)
  (
    Report { ledger: to_kiln.ledger, counts: controller.counts() },
    Report { ledger: to_controller.ledger, counts: kiln.counts() },
  )
}

fn new_link() -> Link {
  Link.new(settings) catch _ { panic("no setting is zero") }
}

fn take_turn(
  edit end: Link,
  edit outgoing: Direction,
  edit incoming: Direction,
  command_count: u32,
) {
  // A real program should call `update`, as README.md advises. Here that would change each seed's
  // counts, since a resend would go out after this turn's confirmations, and meet other damage.
  // Two calls are safe only because this program never pauses for more than a fifth of a wait.
  end.advance(step_ms, event => handle(event, edit outgoing, edit incoming))
  take_in(edit end, edit outgoing, edit incoming)

  reading = outgoing.ledger.next_reading()
  end.send_reading(reading, event => handle(event, edit outgoing, edit incoming)) catch _ {
    panic("a reading is within the limit")
  }

  if outgoing.ledger.commands_given == command_count { return }

  command = outgoing.ledger.next_command()
  number = end.send_command(
    command,
    event => handle(event, edit outgoing, edit incoming),
  ) catch refusal {
    match refusal {
      :queue_full => return  // It's offered again on the next turn.
      :too_long => panic("a command is within the limit")
      :halted => panic("the link isn't set to halt")
    }
  }

  outgoing.ledger.note_given(number)
}

fn take_in(edit end: Link, edit outgoing: Direction, edit incoming: Direction) {
  incoming.lead.drain(fragment => incoming.fragments.push(copy fragment))
  for fragment in replace(edit incoming.fragments, []) {
    end.feed(fragment, event => handle(event, edit outgoing, edit incoming))
  }
}

fn finish(edit end: Link, edit outgoing: Direction, edit incoming: Direction) {
  take_in(edit end, edit outgoing, edit incoming)

  // The last frame may have lost its delimiter, and isn't counted until one arrives.
  end.feed([framer.delimiter], event => handle(event, edit outgoing, edit incoming))
  outgoing.ledger.close()
}

fn handle(event: Event, edit outgoing: Direction, edit incoming: Direction) {
  match event {
    :write(bytes) => {
      _ = outgoing.lead.send(bytes)
      outgoing.lead.receive(fragment => outgoing.fragments.push(copy fragment))
    }
    :reading(message) => incoming.ledger.note_reading(message)
    :command(message) => incoming.ledger.note_command(message)
    :outcome(number, outcome) => outgoing.ledger.note_outcome(number, outcome)
  }
}
