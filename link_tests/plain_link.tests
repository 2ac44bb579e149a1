// A slow, obvious link, written from the ticket and README.md. It keeps a clock, which the real one
// doesn't. It calls none of the package's code.

import ../link { Counts, Event, Outcome, Settings }
import ../plain

// An event that owns its bytes, or what a call returned.
pub type Seen =
  | write(List<u8>)
  | reading(List<u8>)
  | command(List<u8>)
  | outcome(Int, Outcome)
  | numbered(Int)
  | refused(Text)

pub fn owned(event: Event) -> Seen {
  match event {
    :write(bytes) => :write(copy bytes)
    :reading(message) => :reading(copy message)
    :command(message) => :command(copy message)
    :outcome(number, outcome) => :outcome(number, outcome)
  }
}

pub data Arrival { byte: u8, time: Int }

pub data Model {
  settings: Settings,
  now: Int = 0,
  next_number: Int = 1,
  queue: List<(Int, List<u8>)> = [],
  try_times: List<Int> = [],
  tried_numbers: List<Int> = [],
  unconfirmed: (Int, List<u8>)? = none,
  is_halted: Bool = false,
  last_handed: List<u8>? = none,
  unfinished: List<Arrival> = [],
  counts: Counts = Counts {},
}

pub fn Model.send_reading(self, message: [u8]) -> List<Seen> {
  if message.size > @settings.max_message_size { return [:refused("too_long")] }
  [write(concat([[0xf5], message]))]
}

pub fn Model.send_command(edit self, message: [u8]) -> List<Seen> {
  if message.size > @settings.max_message_size { return [:refused("too_long")] }
  if @is_halted { return [:refused("halted")] }
  if @queue.size == @settings.queue_size { return [:refused("queue_full")] }
  @queue.push((@next_number, copy message))
  @next_number += 1
  var seen: List<Seen> = if @try_times.is_empty() { [@next_try()] } else { [] }
  seen.push(:numbered(@next_number - 1))
  seen
}

pub fn Model.retry(edit self) -> List<Seen> {
  (number, message) = @unconfirmed else return [:refused("nothing to retry")]
  if @tried_numbers.any(tried => tried > number) { return [:refused("nothing to retry")] }
  @queue.push((number, message))
  @unconfirmed = none
  [@next_try(), :numbered(number)]
}

pub fn Model.resume(edit self) { @is_halted = false }

pub fn Model.advance(edit self, elapsed_ms: Int) -> List<Seen> { @update(elapsed_ms, []) }

// A try that the bytes set off is stamped with the new time, so none of its wait has passed.
pub fn Model.update(edit self, elapsed_ms: Int, fragment: [u8]) -> List<Seen> {
  @now += elapsed_ms
  seen = @feed(fragment)
  seen + @check_wait()
}

fn Model.check_wait(edit self) -> List<Seen> {
  last_try = @try_times.last() else return []
  if @now < last_try + @settings.wait_ms { return [] }
  if @try_times.size < @settings.tries { return [@next_try()] }

  var seen: List<Seen> = [:outcome(@queue[0].0, :unconfirmed)]
  for (number, _) in @queue[1..] { seen.push(:outcome(number, :unsent)) }
  @unconfirmed = @queue[0]
  @is_halted = @settings.halts
  @queue = []
  @try_times = []
  seen
}

pub fn Model.feed(edit self, fragment: [u8]) -> List<Seen> {
  var seen = List<Seen>()
  for byte in fragment {
    @unfinished.push(Arrival { byte, time: @now })
    if byte == 0 { seen.append(@end_frame()) }
  }

  seen
}

fn Model.end_frame(edit self) -> List<Seen> {
  frame = replace(edit @unfinished, [])
  for i in 1..frame.size {
    if frame[i].time - frame[i - 1].time >= @settings.wait_ms {
      @counts.malformed += 1
      return []
    }
  }

  stream = frame.map(arrival => arrival.byte)
  var seen = List<Seen>()
  for verdict in plain.verdicts(stream, @settings.max_message_size + 13) {
    match verdict {
      :message(bytes) => seen.append(@receive(bytes))
      :malformed => @counts.malformed += 1
      :too_long => @counts.too_long += 1
      :bad_checksum => @counts.bad_checksum += 1
    }
  }

  seen
}

fn Model.receive(edit self, bytes: [u8]) -> List<Seen> {
  kind = bytes.first()
  if kind == 0xf5 {
    if bytes.size - 1 <= @settings.max_message_size { return [:reading(copy bytes[1..])] }
    @counts.too_long += 1
  } else if kind == 0xf6 and bytes.size >= 13 {
    confirmation = write(concat([[0xf7], bytes[1..13]]))
    if @last_handed != some(copy bytes) {
      @last_handed = copy bytes
      return [:command(copy bytes[13..]), confirmation]
    }

    @counts.repeats += 1
    return [confirmation]
  } else if kind == 0xf7 and bytes.size == 13 {
    if @queue.is_empty() or bytes[1..] != @oldest_id() { return [] }
    confirmed: Seen = :outcome(@queue.remove(0).0, :confirmed)
    @try_times = []
    return if @queue.is_empty() { [confirmed] } else { [confirmed, @next_try()] }
  } else {
    @counts.strays += 1
  }

  []
}

fn Model.next_try(edit self) -> Seen {
  if @tried_numbers.has(@queue[0].0) { @counts.resends += 1 }
  @tried_numbers.push(@queue[0].0)
  @try_times.push(@now)
  write(concat([[0xf6], @oldest_id(), @queue[0].1]))
}

fn Model.oldest_id(self) -> List<u8> {
  concat([@settings.run.le_bytes(), u64(@queue[0].0).le_bytes()])
}

fn write(bytes: [u8]) -> Seen { :write(concat([[0], plain.frame(bytes)])) }
