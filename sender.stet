// The half of a link that sends the program's messages, and tries each command until it has an
// outcome.

must only panic explicitly

import ./framer { count_frame }
import ./link { Milliseconds, NothingToRetry, Refusal, Settings }
import ./packet { Id }
import ./protocol { Action }
import ./ring { Ring }
import ./slot { Slot }

// What the program knows as the queue is the current command, while that's on its way, and then
// those that are waiting.
pub type Sender {
  pub readonly settings: Settings,
  pub readonly current: Current,

  // These are the newest that were given, so the numbers may skip after one that was retried.
  pub readonly waiting: Ring,
  pub readonly given: Size = 0,  // This is also the newest command's number.

  // Only `resume` ends a halt. After a confirmed retry, the unsent commands are still missing.
  pub readonly is_halted: Bool = false,
  pub readonly resends: Size = 0,
}
  claim @current.bytes.capacity() == @waiting.max_message_size == @settings.max_message_size
  claim 1 + @waiting.capacity() == @settings.queue_size
  claim @current.number <= @given - @waiting.size
  claim @current.stage is :done or @current.number > 0
  claim @current.stage is :on_its_way(_, _) or @waiting.size == 0

// The command that was last tried, which is the only one that can be confirmed or retried. Once a
// newer one has gone out, a retry could hand it over out of order or twice, so it isn't kept.
pub data Current { number: Size = 0, bytes: Slot, stage: Stage = :done }

pub type Stage =
  | done  // It was confirmed, or no command has been given yet.
  | on_its_way(tries_made: Size, wait_left_ms: Milliseconds)
  | unconfirmed  // It's the command to retry.

// Time that has passed, and the command that was current while it did.
pub data Elapsed { ms: Milliseconds, command_number: Size }

pub fn Sender.new(settings: Settings) -> Sender {
  require settings.queue_size > 0

  Sender {
    settings,
    current: Current { bytes: Slot.new(settings.max_message_size) },
    waiting: Ring.new(settings.queue_size - 1, settings.max_message_size),
  }
}

pub fn Sender.send_reading(self, message: [u8], act: fn(Action)) fails Refusal {
  if @is_too_long(message) { fail :too_long }
  act(:send(:reading(message)))
}

pub fn Sender.send_command(edit self, message: [u8], act: fn(Action)) -> Size fails Refusal {
  if @is_too_long(message) { fail :too_long }
  if @is_halted { fail :halted }
  if @is_busy() and @waiting.is_full() { fail :queue_full }

  count_frame(edit @given)
  if @is_busy() {
    @waiting.push(message)
  } else {
    @current.number = @given
    @current.bytes.store(message)
    @try_current(1, act)
  }

  @given
}

pub fn Sender.retry(edit self, act: fn(Action)) -> Size fails NothingToRetry {
  if @current.stage is not :unconfirmed { fail NothingToRetry {} }

  count_frame(edit @resends)
  @try_current(1, act)
  @current.number
}

pub fn Sender.resume(edit self) { @is_halted = false }

pub fn Sender.take_confirmation(edit self, id: Id, act: fn(Action)) {
  if not @is_busy() or id != @current_id() { return }

  act(:tell(:outcome(@current.number, :confirmed)))
  if @waiting.size == 0 {
    @current.stage = :done
  } else {
    @current.number = @given - @waiting.size + 1
    @waiting.pop_into(edit @current.bytes)
    @try_current(1, act)
  }
}

// Call this before the packets that arrived in that time are taken, and `advance` after them.
pub fn Sender.note_time(self, elapsed_ms: Milliseconds) -> Elapsed {
  Elapsed { ms: elapsed_ms, command_number: @current.number }
}

// The time counts against the try that was waiting when it was noted, if it still is, and never
// against a newer one. Packets can only bring a newer try by confirming that one's command.
pub fn Sender.advance(edit self, elapsed: Elapsed, act: fn(Action)) {
  if elapsed.command_number != @current.number { return }

  if edit @current.stage is :on_its_way(tries_made, wait_left_ms) {
    if elapsed.ms < wait_left_ms {
      wait_left_ms -= elapsed.ms
    } else if tries_made < @settings.tries {
      count_frame(edit @resends)
      @try_current(tries_made + 1, act)
    } else {
      @give_up(act)
    }
  }
}

fn Sender.try_current(edit self, try_number: Size, act: fn(Action)) {
  require @current.number > 0

  @current.stage = :on_its_way(try_number, @settings.wait_ms)
  act(:send(:command(@current_id(), @current.bytes.message())))
}

fn Sender.give_up(edit self, act: fn(Action)) {
  require @is_busy()

  unsent_count = @waiting.size
  @waiting.clear()
  @current.stage = :unconfirmed
  if @settings.halts { @is_halted = true }
  act(:tell(:outcome(@current.number, :unconfirmed)))
  for previous in @given - unsent_count..@given { act(:tell(:outcome(previous + 1, :unsent))) }
}

fn Sender.is_busy(self) -> Bool { @current.stage is :on_its_way(_, _) }

fn Sender.current_id(self) -> Id { Id { run: @settings.run, number: u64(@current.number) } }

fn Sender.is_too_long(self, message: [u8]) -> Bool { message.size > @settings.max_message_size }
