// Joins two real Protocols by a lead that may lose and delay any packet, and proves the rules for
// one end's commands after any series of steps. The other end's commands are the same case, with
// the names swapped.
import ../link { Milliseconds, Outcome, Settings }
import ./link_calls { Command, Did, can_retry, is_last_handed, number_at, queue }
import ../packet { Id, Packet }
import ../protocol { Protocol }
import ../sender { Sender }

data Fate { id: Id, outcome: Outcome }

// All that has happened, over every run of both ends.
data Log {
  runs: Map<u32, Size>,  // How many of the sender's runs came before each.
  given: Map<Id, List<u8>> = Map(),
  tries: List<Command> = [],
  handed: List<Command> = [],  // Each has the id of the try that brought it.
  confirmations: List<Id> = [],
  fates: List<Fate> = [],

  // The latest command that was unconfirmed, until the sender's next command, retry or restart.
  to_retry: Id? = none,

  // The sender has reported a command unconfirmed since it last started or was resumed.
  has_failed: Bool = false,
  was_resumed: Bool = false,  // In the sender's present run.
}

pub type History {
  near: Protocol,  // The end whose commands these are.
  far: Protocol,
  log: Log,
  tries_passed: Size = 0,       // This many have arrived or been lost.
  handed_before_run: Size = 0,  // This many went to the receiver's earlier runs.
}
  // No command is handed over changed.
  claim every command in @log.handed { @log.given.get(command.id) == some(command.message) }

  // None is handed over out of order, or twice, to one run of the receiver.
  claim every i in @handed_before_run..@log.handed.size {
    every j in i + 1..@log.handed.size {
      is_before(@log.runs, @log.handed[i].id, @log.handed[j].id)
    }
  }

  // A confirmed command was handed over, and an unsent one never is.
  claim every fate in @log.fates {
    if fate.outcome is :confirmed { @log.has_handed(fate.id) }
  }

  claim every fate in @log.fates {
    if fate.outcome is :unsent { not @log.has_handed(fate.id) }
  }

  // Until it's resumed, a link that halts skips no step.
  claim if @near.sender.settings.halts and not @log.was_resumed {
    every command in @log.handed {
      if command.id.run == @near.sender.settings.run and command.id.number > 1 {
        @log.has_handed(Id { run: command.id.run, number: command.id.number - 1 })
      }
    }
  }

  // The rest say why those go on holding.
  claim @near.sender.is_halted == (@near.sender.settings.halts and @log.has_failed)
  claim if @near.sender.settings.halts and not @log.was_resumed { @log.has_no_gap(@near.sender) }
  claim @log.fits_sender(@near.sender)
  claim @log.to_retry
    == if can_retry(@near.sender) {
      some(Id { run: @near.sender.settings.run, number: u64(@near.sender.current.number) })
    } else {
      none
    }
  claim @log.fits_lead(@tries_passed)
  claim @handed_before_run <= @log.handed.size
    and if @handed_before_run < @log.handed.size {
      last = @log.handed[@log.handed.size - 1]
      is_last_handed(@far, last.id, last.message)
    } else {
      @far.receiver.last_handed.id is none
    }

// The first command was given before the second.
spec fn is_before(runs: Map<u32, Size>, first: Id, second: Id) -> Bool {
  if first.run == second.run { return first.number < second.number }
  runs.get(first.run) is some(earlier) and runs.get(second.run) is some(later) and earlier < later
}

spec fn Log.has_handed(self, id: Id) -> Bool {
  any command in @handed { command.id == id }
}

// The id is from an earlier run, or is among the first `count` of the sender's own.
spec fn Log.is_within(self, id: Id, sender: Sender, count: Int) -> Bool {
  @runs.has(id.run) and (id.run != sender.settings.run or id.number <= count)
}

spec fn Log.fits_sender(self, sender: Sender) -> Bool {
  run = sender.settings.run
  last_tried = Id { run, number: u64(sender.current.number) }
  waiting_count = max(queue(sender).size - 1, 0)
  @runs.get(run) == some(@runs.size - 1)
    and (every other, place in @runs { other == run or place < @runs.size - 1 })
    and (every id, _ in @given { @is_within(id, sender, sender.given) })
    and (every i, message in queue(sender) {
      @given.get(Id { run, number: u64(number_at(sender, i)) }) == some(message)
    })
    and (if can_retry(sender) {
      @given.get(last_tried) is some(message) and message == sender.current.bytes.message()
    })
    and (every attempt in @tries { @is_within(attempt.id, sender, sender.current.number) })
    and (every fate in @fates { @is_within(fate.id, sender, sender.given - waiting_count) })
    and (every fate in @fates {
      if fate.outcome is :unsent { fate.id != last_tried }
    })
}

// All before the last command that was tried were handed over. Unless the sender has halted, none
// after it was abandoned, and it's on its way or was handed over too.
spec fn Log.has_no_gap(self, sender: Sender) -> Bool {
  is_idle = queue(sender).size == 0 and not sender.is_halted
  done_count = if is_idle { sender.current.number } else { sender.current.number - 1 }
  (every id: Id {
    if id.run == sender.settings.run and 1 <= id.number <= done_count { @has_handed(id) }
  })
    and if sender.is_halted {
      queue(sender).size <= 1
    } else {
      sender.current.number == sender.given - max(queue(sender).size - 1, 0)
        and not can_retry(sender)
    }
}

spec fn Log.fits_lead(self, tries_passed: Int) -> Bool {
  0 <= tries_passed <= @tries.size
    and (every attempt in @tries { @given.get(attempt.id) == some(attempt.message) })
    and (every i in 0..@tries.size {
      every j in i..@tries.size {
        @tries[i].id == @tries[j].id or is_before(@runs, @tries[i].id, @tries[j].id)
      }
    })
    and (every fate in @fates {
      if fate.outcome is :unsent {
        every attempt in @tries { attempt.id != fate.id }
      }
    })
    and (every command in @handed {
      any i in 0..tries_passed { @tries[i].id == command.id }
    })
    and (every id in @confirmations { @has_handed(id) })
}

fn Log.note_sender(edit self, run: u32, did: Did) {
  @tries.extend(did.tries)
  @fates.append(did.reports.map(report => Fate {
    id: Id { run, number: u64(report.number) },
    outcome: report.outcome,
  }))
}

pub fn History.new(sender: Settings, receiver: Settings) -> History {
  require sender.queue_size > 0, receiver.queue_size > 0

  var runs = Map<u32, Size>()
  runs[sender.run] = 0
  History { near: Protocol.new(sender), far: Protocol.new(receiver), log: Log { runs } }
}

pub fn History.give_command(edit self, message: [u8]) {
  // A halted link accepts no new command.
  claim if (old @near).sender.settings.halts and (old @log).has_failed { fails }

  var did = Did {}
  number = link_calls.send_command(edit @near, message, edit did)
  @log.given[Id { run: @near.sender.settings.run, number: u64(number) }] = copy message
  @log.to_retry = none
  @log.note_sender(@near.sender.settings.run, did)
}

pub fn History.retry(edit self) -> Size {
  spec before = old @log
  claim fails == (before.to_retry is none)

  // It goes out with exactly the number and the bytes that it was first given.
  claim if succeeds {
    @log.tries.size == before.tries.size + 1
      and @log.tries.last() is some(attempt)
      and before.to_retry == attempt.id
      and result == attempt.id.number
      and before.given.get(attempt.id) == some(attempt.message)
  }

  var did = Did {}
  number = link_calls.retry(edit @near, edit did)
  @log.to_retry = none
  @log.note_sender(@near.sender.settings.run, did)
  number
}

pub fn History.resume(edit self) {
  link_calls.resume(edit @near)
  @log.has_failed = false
  @log.was_resumed = true
}

pub fn History.pass_time(edit self, elapsed_ms: Milliseconds) {
  var did = Did {}
  link_calls.advance(edit @near, elapsed_ms, edit did)
  if did.reports.last_where(report => report.outcome is :unconfirmed) is some(latest) {
    @log.to_retry = Id { run: @near.sender.settings.run, number: u64(latest.number) }
    @log.has_failed = true
  }

  @log.note_sender(@near.sender.settings.run, did)
}

// The next try arrives, after some have been lost.
pub fn History.carry_try(edit self, lost: Size) {
  require @tries_passed + lost < @log.tries.size

  attempt = @log.tries[@tries_passed + lost]
  @tries_passed += lost + 1
  var did = Did {}
  link_calls.receive(edit @far, :command(attempt.id, attempt.message), edit did)
  @log.handed.append(did.handed_commands.map(message => Command { id: attempt.id, message }))
  @log.confirmations.extend(did.confirmations)
}

// The sender hears any confirmation that was ever written, or anything that isn't a confirmation.
pub fn History.carry_back(edit self, incoming: Packet?) {
  require if incoming is some(:confirmation(id)) { @log.confirmations.has(id) }

  var did = Did {}
  link_calls.receive(edit @near, incoming, edit did)
  @log.note_sender(@near.sender.settings.run, did)
}

pub fn History.restart_sender(edit self, settings: Settings) {
  require settings.queue_size > 0, not @log.runs.has(settings.run)

  earlier_runs = @log.runs.size
  @log.runs[settings.run] = earlier_runs
  @log.to_retry = none
  @log.has_failed = false
  @log.was_resumed = false
  @near = Protocol.new(settings)
}

pub fn History.restart_receiver(edit self, settings: Settings) {
  require settings.queue_size > 0

  @handed_before_run = @log.handed.size
  @far = Protocol.new(settings)
}

// The receiver's other calls hand over no command, and confirm none.
pub fn History.give_receiver_command(edit self, message: [u8]) {
  var did = Did {}
  _ = link_calls.send_command(edit @far, message, edit did)
}

pub fn History.retry_at_receiver(edit self) {
  var did = Did {}
  _ = link_calls.retry(edit @far, edit did)
}

pub fn History.resume_receiver(edit self) { link_calls.resume(edit @far) }

pub fn History.pass_receiver_time(edit self, elapsed_ms: Milliseconds) {
  var did = Did {}
  link_calls.advance(edit @far, elapsed_ms, edit did)
}

pub fn History.carry_other(edit self, incoming: Packet?) {
  require incoming is not some(:command(_, _))

  var did = Did {}
  link_calls.receive(edit @far, incoming, edit did)
}
