// Proves what each of a link's calls does, in terms of what a real closure is given.
import ../link { Milliseconds, Outcome }
import ../packet { Id, Packet }
import ../protocol { Action, Protocol }
import ../sender { Sender }

pub data Command { id: Id, message: List<u8> }
pub data Report { number: Size, outcome: Outcome }

// All that one call sent, and all that it told the program. Each function here fills in an empty
// one that it's given. It can't be their result, since a refused call has none, and its claims have
// to say that it did nothing.
pub data Did {
  sent_readings: List<List<u8>> = [],
  tries: List<Command> = [],
  confirmations: List<Id> = [],
  handed_readings: List<List<u8>> = [],
  handed_commands: List<List<u8>> = [],
  reports: List<Report> = [],
}

fn Did.note(edit self, action: Action) {
  match action {
    :send(:reading(message)) => @sent_readings.push(copy message)
    :send(:command(id, message)) => @tries.push(Command { id, message: copy message })
    :send(:confirmation(id)) => @confirmations.push(id)
    :tell(:reading(message)) => @handed_readings.push(copy message)
    :tell(:command(message)) => @handed_commands.push(copy message)
    :tell(:outcome(number, outcome)) => @reports.push(Report { number, outcome })
    :tell(:write(_)) => panic("only link.stet writes bytes")
  }
}

// The messages of the commands that await an outcome, oldest first.
pub spec fn queue(sender: Sender) -> [List<u8>] {
  if sender.current.stage is not :on_its_way(_, _) { return [] }
  [sender.current.bytes.message()] + sender.waiting.messages()
}

pub spec fn can_retry(sender: Sender) -> Bool { sender.current.stage is :unconfirmed }

// The number of the command at this place in the queue.
pub spec fn number_at(sender: Sender, place: Int) -> Int {
  if place == 0 { sender.current.number } else { sender.given - queue(sender).size + 1 + place }
}

// The oldest command has just gone out, and nothing else has. A whole wait is left.
pub spec fn has_tried(sender: Sender, did: Did, try_number: Int) -> Bool {
  sender.current.stage is :on_its_way(tries_made, wait_left_ms)
    and did.tries.size == 1
    and did.tries[0].id.run == sender.settings.run
    and did.tries[0].id.number == sender.current.number
    and did.tries[0].message == queue(sender)[0]
    and tries_made == try_number
    and wait_left_ms == sender.settings.wait_ms
}

pub spec fn has_same_commands(sender: Sender, before: Sender) -> Bool {
  sender.given == before.given
    and queue(sender) == queue(before)
    and sender.current.number == before.current.number
    and can_retry(sender) == can_retry(before)
    and sender.current.bytes.message() == before.current.bytes.message()
}

pub spec fn has_same_wait(sender: Sender, before: Sender) -> Bool {
  sender.current.stage == before.current.stage
}

spec fn has_same_last_handed(end: Protocol, before: Protocol) -> Bool {
  identical(end.receiver.last_handed, before.receiver.last_handed)
}

pub spec fn is_last_handed(end: Protocol, id: Id, message: [u8]) -> Bool {
  end.receiver.last_handed.id == id and end.receiver.last_handed.bytes.message() == message
}

pub fn send_reading(end: Protocol, message: [u8], edit did: Did) {
  require did == Did {}
  claim if message.size > end.sender.settings.max_message_size { fails :too_long } else { succeeds }
  claim did == if succeeds { Did { sent_readings: [message] } } else { Did {} }

  end.send_reading(message, action => did.note(action))
}

pub fn send_command(edit end: Protocol, message: [u8], edit did: Did) -> Size {
  require did == Did {}
  spec before = (old end).sender
  claim if message.size > before.settings.max_message_size {
    fails :too_long
  } else if before.is_halted {
    fails :halted
  } else if queue(before).size == before.settings.queue_size {
    fails :queue_full
  } else {
    succeeds
  }

  claim if fails { identical(end, old end) and did == Did {} }
  claim if succeeds {
    result == end.sender.given == before.given + 1
      and queue(end.sender) == queue(before) + [message]
      and not can_retry(end.sender)
      and if queue(before).size == 0 {
        has_tried(end.sender, did, 1) and end.sender.current.number == result
      } else {
        did.tries == []
          and has_same_wait(end.sender, before)
          and end.sender.current.number == before.current.number
      }
  }

  claim did == Did { tries: did.tries }
  claim end.sender.settings == before.settings and has_same_last_handed(end, old end)
  claim end.sender.is_halted == before.is_halted

  end.send_command(message, action => did.note(action))
}

pub fn retry(edit end: Protocol, edit did: Did) -> Size {
  require did == Did {}
  spec before = (old end).sender
  claim succeeds == can_retry(before)
  claim if fails { identical(end, old end) and did == Did {} }
  claim if succeeds {
    result == end.sender.current.number == before.current.number
      and queue(end.sender).size == 1
      and queue(end.sender)[0] == before.current.bytes.message()
      and has_tried(end.sender, did, 1)
      and not can_retry(end.sender)
  }

  claim did == Did { tries: did.tries }
  claim end.sender.given == before.given and end.sender.is_halted == before.is_halted
  claim end.sender.settings == before.settings and has_same_last_handed(end, old end)

  end.retry(action => did.note(action))
}

pub fn resume(edit end: Protocol) {
  spec before = (old end).sender
  claim not end.sender.is_halted
  claim has_same_commands(end.sender, before) and has_same_wait(end.sender, before)
  claim end.sender.settings == before.settings and has_same_last_handed(end, old end)

  end.resume()
}

pub fn advance(edit end: Protocol, elapsed_ms: Milliseconds, edit did: Did) {
  require did == Did {}
  spec before = (old end).sender
  claim match before.current.stage {
    :done | :unconfirmed => did == Did {} and identical(end, old end)
    :on_its_way(tries_made, wait_left_ms) if elapsed_ms < wait_left_ms => {
      did == Did {}
        and has_same_commands(end.sender, before)
        and end.sender.current.stage == :on_its_way(tries_made, wait_left_ms - elapsed_ms)
    }
    :on_its_way(tries_made, _) if tries_made < before.settings.tries => {
      has_tried(end.sender, did, tries_made + 1)
        and has_same_commands(end.sender, before)
        and did.reports == []
    }
    :on_its_way(_, _) => {
      queue(end.sender).size == 0
        and did.tries == []
        and did.reports.size == queue(before).size
        and can_retry(end.sender)
        and end.sender.current.bytes.message() == queue(before)[0]
    }
  }

  claim every i, report in did.reports {
    report.number == number_at(before, i)
      and report.outcome == if i == 0 { Outcome.unconfirmed } else { Outcome.unsent }
  }

  claim did == Did { tries: did.tries, reports: did.reports }
  claim end.sender.is_halted
    == (before.is_halted or (before.settings.halts and did.reports.size > 0))
  claim end.sender.given == before.given and end.sender.current.number == before.current.number
  claim end.sender.settings == before.settings and has_same_last_handed(end, old end)

  end.advance(end.note_time(elapsed_ms), action => did.note(action))
}

pub fn receive(edit end: Protocol, incoming: Packet?, edit did: Did) {
  require did == Did {}
  spec before = (old end).sender
  spec limit = before.settings.max_message_size
  spec is_confirmed = incoming is some(:confirmation(id))
    and queue(before).size > 0
    and id.run == before.settings.run
    and id.number == before.current.number

  claim match incoming {
    some(:reading(message)) if message.size <= limit => did == Did { handed_readings: [message] }
    some(:command(id, message)) if message.size <= limit => {
      did.confirmations == [id]
        and did.handed_commands
          == (if is_last_handed(old end, id, message) { [] } else { [message] })
        and did == Did { confirmations: [id], handed_commands: did.handed_commands }
    }
    some(:confirmation(_)) if is_confirmed => {
      did == Did { tries: did.tries, reports: did.reports }
        and did.reports.size == 1
        and did.reports[0].number == before.current.number
        and did.reports[0].outcome is :confirmed
        and queue(end.sender) == queue(before)[1..]
        and not can_retry(end.sender)
        and if queue(end.sender).size > 0 {
          has_tried(end.sender, did, 1) and end.sender.current.number == number_at(before, 1)
        } else {
          did.tries == [] and end.sender.current.number == before.current.number
        }
    }
    some(:confirmation(_)) => did == Did {} and identical(end, old end)
    else => did == Did {}
  }

  claim is_confirmed
    or (has_same_commands(end.sender, before) and has_same_wait(end.sender, before))
  claim if incoming is some(:command(id, message)) and message.size <= limit {
    is_last_handed(end, id, message)
  } else {
    has_same_last_handed(end, old end)
  }

  claim end.sender.settings == before.settings and end.sender.given == before.given
  claim end.sender.is_halted == before.is_halted

  end.receive(incoming, action => did.note(action))
}

// However much time came with a confirmation, the command behind it starts with a whole wait.
pub fn confirm_in_time(edit end: Protocol, elapsed_ms: Milliseconds, id: Id, edit did: Did) {
  require did == Did {}
  proved require queue(end.sender).size > 1
  require id.run == end.sender.settings.run, id.number == end.sender.current.number
  claim did.reports.size == 1 and has_tried(end.sender, did, 1)

  elapsed = end.note_time(elapsed_ms)
  receive(edit end, :confirmation(id), edit did)
  end.advance(elapsed, action => did.note(action))
}
