// Proves what each of a link's calls does, in terms of what a real closure is given.
import ../link { Milliseconds, Outcome }
import ../packet { Id, Packet }
import ../protocol { Action, Protocol }
import ../sender { Sender }

pub data Command { id: Id, message: List<u8> }
pub data Report { number: Size, outcome: Outcome }

// All that one call sent, and all that it told the program. Each function here fills in an empty
// one that it's given. It can't be their result, since a refused call has none, and its claims have
// to say that it did nothing.
pub data Did {
  sent_readings: List<List<u8>> = [],
  tries: List<Command> = [],
  confirmations: List<Id> = [],
  handed_readings: List<List<u8>> = [],
  handed_commands: List<List<u8>> = [],
  reports: List<Report> = [],
}

fn Did.note(edit self, action: Action) {
  match action {
    :send(:reading(message)) => @sent_readings.push(copy message)
    :send(:command(id, message)) => @tries.push(Command { id, message: copy message })
    :send(:confirmation(id)) => @confirmations.push(id)
    :tell(:reading(message)) => @handed_readings.push(copy message)
    :tell(:command(message)) => @handed_commands.push(copy message)
    :tell(:outcome(number, outcome)) => @reports.push(Report { number, outcome })
    :tell(:write(_)) => panic("only link.stet writes bytes")
  }
}

// The number of the command at this place in the queue.
pub spec fn number_at(sender: Sender, place: Int) -> Int {
  if place == 0 { sender.last_tried } else { sender.given - sender.queue.size + 1 + place }
}

// The oldest command has just gone out, and nothing else has. A whole wait is left.
pub spec fn has_tried(sender: Sender, did: Did, try_number: Int) -> Bool {
  sender.queue.size > 0
    and did.tries.size == 1
    and did.tries[0].id.run == sender.settings.run
    and did.tries[0].id.number == sender.last_tried
    and did.tries[0].message == sender.queue.messages()[0]
    and sender.tries_made == try_number
    and sender.wait_left_ms == sender.settings.wait_ms
}

pub spec fn has_same_commands(sender: Sender, before: Sender) -> Bool {
  sender.given == before.given
    and sender.queue.messages() == before.queue.messages()
    and sender.last_tried == before.last_tried
    and sender.can_retry == before.can_retry
    and sender.queue.in_first_slot() == before.queue.in_first_slot()
}

pub spec fn has_same_wait(sender: Sender, before: Sender) -> Bool {
  sender.tries_made == before.tries_made and sender.wait_left_ms == before.wait_left_ms
}

spec fn has_same_last_handed(end: Protocol, before: Protocol) -> Bool {
  identical(end.receiver.last_handed, before.receiver.last_handed)
}

pub spec fn is_last_handed(end: Protocol, id: Id, message: [u8]) -> Bool {
  end.receiver.last_handed.id == id and end.receiver.last_handed.bytes.message() == message
}

pub fn send_reading(end: Protocol, message: [u8], edit did: Did) {
  require did == Did {}
  claim if message.size > end.sender.settings.max_message_size { fails :too_long } else { succeeds }
  claim did == if succeeds { Did { sent_readings: [message] } } else { Did {} }

  end.send_reading(message, action => did.note(action))
}

pub fn send_command(edit end: Protocol, message: [u8], edit did: Did) -> Size {
  require did == Did {}
  spec before = (old end).sender
  claim if message.size > before.settings.max_message_size {
    fails :too_long
  } else if before.is_halted {
    fails :halted
  } else if before.queue.size == before.settings.queue_size {
    fails :queue_full
  } else {
    succeeds
  }

  claim if fails { identical(end, old end) and did == Did {} }
  claim if succeeds {
    result == end.sender.given == before.given + 1
      and end.sender.queue.messages() == before.queue.messages() + [message]
      and not end.sender.can_retry
      and if before.queue.size == 0 {
        has_tried(end.sender, did, 1) and end.sender.last_tried == result
      } else {
        did.tries == []
          and has_same_wait(end.sender, before)
          and end.sender.last_tried == before.last_tried
      }
  }

  claim did == Did { tries: did.tries }
  claim end.sender.settings == before.settings and has_same_last_handed(end, old end)
  claim end.sender.is_halted == before.is_halted

  end.send_command(message, action => did.note(action))
}

pub fn retry(edit end: Protocol, edit did: Did) -> Size {
  require did == Did {}
  spec before = (old end).sender
  claim succeeds == before.can_retry
  claim if fails { identical(end, old end) and did == Did {} }
  claim if succeeds {
    result == end.sender.last_tried == before.last_tried
      and end.sender.queue.size == 1
      and end.sender.queue.messages()[0] == before.queue.in_first_slot()
      and has_tried(end.sender, did, 1)
      and not end.sender.can_retry
  }

  claim did == Did { tries: did.tries }
  claim end.sender.given == before.given and end.sender.is_halted == before.is_halted
  claim end.sender.settings == before.settings and has_same_last_handed(end, old end)

  end.retry(action => did.note(action))
}

pub fn resume(edit end: Protocol) {
  spec before = (old end).sender
  claim not end.sender.is_halted
  claim has_same_commands(end.sender, before) and has_same_wait(end.sender, before)
  claim end.sender.settings == before.settings and has_same_last_handed(end, old end)

  end.resume()
}

pub fn advance(edit end: Protocol, elapsed_ms: Milliseconds, edit did: Did) {
  require did == Did {}
  spec before = (old end).sender
  claim if before.queue.size == 0 {
    did == Did {} and identical(end, old end)
  } else if elapsed_ms < before.wait_left_ms {
    did == Did {}
      and has_same_commands(end.sender, before)
      and end.sender.tries_made == before.tries_made
      and end.sender.wait_left_ms == before.wait_left_ms - elapsed_ms
  } else if before.tries_made < before.settings.tries {
    has_tried(end.sender, did, before.tries_made + 1)
      and has_same_commands(end.sender, before)
      and did.reports == []
  } else {
    end.sender.queue.size == 0
      and did.tries == []
      and did.reports.size == before.queue.size
      and end.sender.can_retry
      and end.sender.queue.in_first_slot() == before.queue.messages()[0]
  }

  claim every i, report in did.reports {
    report.number == number_at(before, i)
      and report.outcome == if i == 0 { Outcome.unconfirmed } else { Outcome.unsent }
  }

  claim did == Did { tries: did.tries, reports: did.reports }
  claim end.sender.is_halted
    == (before.is_halted or (before.settings.halts and did.reports.size > 0))
  claim end.sender.given == before.given and end.sender.last_tried == before.last_tried
  claim end.sender.settings == before.settings and has_same_last_handed(end, old end)

  end.advance(elapsed_ms, action => did.note(action))
}

pub fn receive(edit end: Protocol, incoming: Packet?, edit did: Did) {
  require did == Did {}
  spec before = (old end).sender
  spec limit = before.settings.max_message_size
  spec is_confirmed = incoming is some(:confirmation(id))
    and before.queue.size > 0
    and id.run == before.settings.run
    and id.number == before.last_tried

  claim match incoming {
    some(:reading(message)) if message.size <= limit => did == Did { handed_readings: [message] }
    some(:command(id, message)) if message.size <= limit => {
      did.confirmations == [id]
        and did.handed_commands
          == (if is_last_handed(old end, id, message) { [] } else { [message] })
        and did == Did { confirmations: [id], handed_commands: did.handed_commands }
    }
    some(:confirmation(_)) if is_confirmed => {
      did == Did { tries: did.tries, reports: did.reports }
        and did.reports.size == 1
        and did.reports[0].number == before.last_tried
        and did.reports[0].outcome is :confirmed
        and end.sender.queue.messages() == before.queue.messages()[1..]
        and not end.sender.can_retry
        and if end.sender.queue.size > 0 {
          has_tried(end.sender, did, 1) and end.sender.last_tried == number_at(before, 1)
        } else {
          did.tries == [] and end.sender.last_tried == before.last_tried
        }
    }
    some(:confirmation(_)) => did == Did {} and identical(end, old end)
    else => did == Did {}
  }

  claim is_confirmed
    or (has_same_commands(end.sender, before) and has_same_wait(end.sender, before))
  claim if incoming is some(:command(id, message)) and message.size <= limit {
    is_last_handed(end, id, message)
  } else {
    has_same_last_handed(end, old end)
  }

  claim end.sender.settings == before.settings and end.sender.given == before.given
  claim end.sender.is_halted == before.is_halted

  end.receive(incoming, action => did.note(action))
}
