// Two links act at the same time, over a lead that loses, damages, delays and chops up bytes. Each
// call is compared with the plain link's, and the whole history with the rules that must hold.
import random
import ../link { Link, Settings }
import ../plain
import ./plain_link { Model, Seen, owned }

type Command { number: Int, message: List<u8>, outcome: link.Outcome? = none, retries: Size = 0 }

type End {
  link: Link,
  model: Model,
  in_flight: List<u8> = [],     // What it has written that hasn't arrived.
  given: List<Command> = [],    // By all its runs.
  handed: List<List<u8>> = [],  // To all its runs.
  run_start: Size = 0,          // Where this run's part of `handed` starts.
}

fn End.new(settings: Settings) -> End {
  End { link: Link.new(settings), model: Model { settings } }
}

fn End.send_reading(edit self, message: [u8]) {
  var seen = List<Seen>()
  @link.send_reading(message, event => seen.push(owned(event))) catch refusal {
    seen.push(:refused(refusal.name))
  }

  @note(seen, @model.send_reading(message))
}

fn End.send_command(edit self, message: [u8]) {
  var seen = List<Seen>()
  {
    number = @link.send_command(message, event => seen.push(owned(event)))
    seen.push(:numbered(number))
    @given.push(Command { number, message: copy message })
  } catch refusal {
    seen.push(:refused(refusal.name))
  }

  expected = @model.send_command(message)
  @note(seen, expected)
}

fn End.retry(edit self) {
  var seen = List<Seen>()
  {
    number = @link.retry(event => seen.push(owned(event)))
    seen.push(:numbered(number))
    edit command = @given.last_where(given => given.number == number) else panic("it was given")
    expect command.outcome == :unconfirmed
    command.outcome = none
    command.retries += 1
  } catch _ {
    seen.push(:refused("nothing to retry"))
  }

  expected = @model.retry()
  @note(seen, expected)
}

fn End.resume(edit self) {
  @link.resume()
  @model.resume()
}

fn End.advance(edit self, elapsed_ms: Size) {
  var seen = List<Seen>()
  @link.advance(elapsed_ms, event => seen.push(owned(event)))
  expected = @model.advance(elapsed_ms)
  @note(seen, expected)
}

fn End.feed(edit self, fragment: [u8]) {
  var seen = List<Seen>()
  @link.feed(fragment, event => seen.push(owned(event)))
  expected = @model.feed(fragment)
  @note(seen, expected)
}

fn End.update(edit self, elapsed_ms: Size, fragment: [u8]) {
  var seen = List<Seen>()
  @link.update(elapsed_ms, fragment, event => seen.push(owned(event)))
  expected = @model.update(elapsed_ms, fragment)
  @note(seen, expected)
}

fn End.restart(edit self, run: u32) {
  settings = Settings { ..@model.settings, run }
  @link = Link.new(settings)
  @model = Model { settings }
  @run_start = @handed.size
}

fn End.note(edit self, seen: [Seen], expected: [Seen]) {
  expect seen == expected and @link.counts() == @model.counts
  for each in seen {
    match each {
      :write(bytes) => @in_flight.extend(bytes)
      :command(message) => @handed.push(message)
      :outcome(number, outcome) => {
        edit command = @given.last_where(given => given.number == number) else panic("it was given")
        expect command.outcome is none
        command.outcome = outcome
      }
      :reading(_) | :numbered(_) | :refused(_) => {}
    }
  }
}

// Each command starts with its place in `given`, so that the receiver's can be traced.
fn expect_rules(sender: End, receiver: End) {
  places = receiver.handed.map(message => Int(message.load_le16(0)))
  expect places.map(place => sender.given[place].message) == receiver.handed
  for i in receiver.run_start + 1..places.size { expect places[i - 1] < places[i] }
  for place, command in sender.given {
    if command.outcome == :confirmed { expect places.has(place) }
    if command.outcome == :unsent { expect not places.has(place) }
  }
}

fn End.damage_lead(edit self, edit rng: random.Rng) {
  at = rng.below(@in_flight.size + 1)
  end = min(at + rng.below(40), @in_flight.size)
  (before, after) = (copy @in_flight[..at], copy @in_flight[at..])
  match rng.below(4) {
    0 => if at < end { @in_flight[at] ^= u8(1) << rng.below(8) }
    1 => @in_flight.remove_range(at, end)
    2 => @in_flight = before + rng.bytes(rng.below(40)) + after
    else => @in_flight = concat([before, [0], plain.frame("stray"), after])
  }
}

// If a run number is reused, a confirmation from the old run can't be told from one of the new.
fn empty_lead(edit near: End, edit far: End) {
  far.feed([0])
  near.in_flight.clear()
  far.in_flight.clear()
}

fn take_step(edit near: End, edit far: End, edit rng: random.Rng) {
  match rng.below(60) {
    0..=9 => near.send_command(concat([u16(near.given.size).le_bytes(), rng.bytes(rng.below(8))]))
    10..=12 => near.send_reading(rng.bytes(rng.below(10)))
    13..=22 => near.advance(rng.below(6))
    23..=27 => near.damage_lead(edit rng)
    28..=29 => {
      expect_rules(far, near)
      is_reused = rng.chance(0.5)
      if is_reused { empty_lead(edit near, edit far) }
      near.restart(near.model.settings.run + (if is_reused { 0 } else { 1 }))
    }
    30..=35 => near.retry()
    36..=38 => near.resume()
    else => {
      fragment = copy near.in_flight.first_items(rng.below(100))
      near.in_flight.remove_range(0, fragment.size)
      if rng.chance(0.25) { far.update(rng.below(6), fragment) } else { far.feed(fragment) }
    }
  }
}

fn small_settings(edit rng: random.Rng) -> Settings {
  Settings {
    max_message_size: 6 + rng.below(4),
    queue_size: 1 + rng.below(4),
    wait_ms: 1 + rng.below(5),
    tries: 1 + rng.below(3),
    run: u32(rng.below(2)),
    halts: rng.chance(0.5),
  }
}

fn exchange(seed: Int) -> (End, End) {
  var rng = random.new(seed)
  var a = End.new(small_settings(edit rng)), b = End.new(small_settings(edit rng))
  for _ in 0..400 {
    if rng.chance(0.5) {
      take_step(edit a, edit b, edit rng)
    } else {
      take_step(edit b, edit a, edit rng)
    }
  }

  (a, b)
}

test "two links agree with the plain one and keep the rules, whatever the lead does" (seed: Int) {
  set_time_limit(120s)
  (a, b) = exchange(seed)
  expect_rules(a, b)
  expect_rules(b, a)
}

test "those exchanges reach every outcome, before and after retries, and every count" {
  ends = List.filled_by(100, seed => exchange(seed).0)
  for outcome in link.Outcome.all {
    expect ends.any(end => end.given.any(command => command.outcome == outcome))
  }

  commands = ends.flat_map(end => end.given)
  for outcome in [link.Outcome.confirmed, :unconfirmed] {
    for retries in 0..=2 {
      expect commands.any(command => command.outcome == outcome and command.retries == retries)
    }
  }

  counts = ends.map(end => end.link.counts())
  expect counts.any(each => each.resends > 0) and counts.any(each => each.repeats > 0)
  expect counts.any(each => each.strays > 0) and counts.any(each => each.too_long > 0)
  expect counts.any(each => each.malformed > 0) and counts.any(each => each.bad_checksum > 0)
}
