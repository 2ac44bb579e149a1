// The half of a link that sends the program's messages, and tries each command until it has an
// outcome.

must only panic explicitly

import ./framer { count_frame }
import ./link { Event, Milliseconds, NothingToRetry, Refusal, Settings }
import ./packet { Id }
import ./protocol { Action }
import ./ring { Ring }

pub type Sender {
  pub readonly settings: Settings,

  // The commands that await an outcome. The oldest is on its way, and its number is `last_tried`.
  // The rest are the newest that were given, so the numbers may skip after one that was retried.
  pub readonly queue: Ring,
  pub readonly given: Size = 0,  // This is also the newest command's number.
  pub readonly last_tried: Size = 0,
  pub readonly tries_made: Size = 0,
  pub readonly wait_left_ms: Milliseconds = 0,

  // The last command that was tried is unconfirmed. Once a newer one has gone out, a retry could
  // hand it over out of order or twice, so there's nothing to retry.
  pub readonly can_retry: Bool = false,

  // Only `resume` ends a halt. After a confirmed retry, the unsent commands are still missing.
  pub readonly is_halted: Bool = false,

  pub readonly resends: Size = 0,
}
  claim @queue.size <= @given and @queue.max_message_size == @settings.max_message_size
  claim @queue.capacity() == @settings.queue_size
  claim @last_tried <= @given - max(@queue.size - 1, 0)
  claim if @can_retry { @queue.size == 0 and @given > 0 }

pub fn Sender.new(settings: Settings) -> Sender {
  require settings.queue_size > 0

  Sender { settings, queue: Ring.new(settings.queue_size, settings.max_message_size) }
}

pub fn Sender.send_reading(self, message: [u8], act: fn(Action)) fails Refusal {
  if @is_too_long(message) { fail :too_long }
  act(:send(:reading(message)))
}

pub fn Sender.send_command(edit self, message: [u8], act: fn(Action)) -> Size fails Refusal {
  if @is_too_long(message) { fail :too_long }
  if @is_halted { fail :halted }
  if @queue.is_full() { fail :queue_full }

  count_frame(edit @given)
  @can_retry = false
  @queue.push(message)
  if @queue.size == 1 { @start_oldest(act) }
  @given
}

pub fn Sender.retry(edit self, act: fn(Action)) -> Size fails NothingToRetry {
  if not @can_retry { fail NothingToRetry {} }

  count_frame(edit @resends)
  @can_retry = false
  @queue.restore_oldest()
  @try_oldest(1, act)
  @last_tried
}

pub fn Sender.resume(edit self) { @is_halted = false }

pub fn Sender.take_confirmation(edit self, id: Id, act: fn(Action)) {
  if @queue.size == 0 or id != @oldest_id() { return }

  @queue.remove_oldest()
  act(:tell(:outcome(@last_tried, :confirmed)))
  if @queue.size > 0 { @start_oldest(act) }
}

pub fn Sender.advance(edit self, elapsed_ms: Milliseconds, act: fn(Action)) {
  if @queue.size == 0 { return }

  if elapsed_ms < @wait_left_ms {
    @wait_left_ms -= elapsed_ms
  } else if @tries_made < @settings.tries {
    count_frame(edit @resends)
    @try_oldest(@tries_made + 1, act)
  } else {
    @give_up(act)
  }
}

// Sends a command that has never been tried.
fn Sender.start_oldest(edit self, act: fn(Action)) {
  require @queue.size > 0

  @last_tried = @given - @queue.size + 1
  @try_oldest(1, act)
}

fn Sender.try_oldest(edit self, try_number: Size, act: fn(Action)) {
  require @queue.size > 0

  @tries_made = try_number
  @wait_left_ms = @settings.wait_ms
  act(:send(:command(@oldest_id(), @queue.message(0))))
}

fn Sender.give_up(edit self, act: fn(Action)) {
  require @queue.size > 0

  unsent_count = @queue.size - 1
  @queue.clear()
  @can_retry = true
  if @settings.halts { @is_halted = true }
  act(:tell(:outcome(@last_tried, :unconfirmed)))
  for previous in @given - unsent_count..@given { act(:tell(:outcome(previous + 1, :unsent))) }
}

fn Sender.oldest_id(self) -> Id { Id { run: @settings.run, number: u64(@last_tried) } }

fn Sender.is_too_long(self, message: [u8]) -> Bool { message.size > @settings.max_message_size }
