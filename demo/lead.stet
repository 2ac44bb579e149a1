// A simulated serial lead, which damages some of what it's sent and hands it on in uneven
// fragments.
import random

pub const max_send_size = 64

const max_fragment_size = 64
const max_crackle_size = 80
const capacity = max_fragment_size + max_crackle_size + max_send_size

type Fault =
  | flipped_bit
  | dropout  // Some bytes in a row are lost.
  | short    // Some bytes in a row turn to zeros.
  | crackle  // Random bytes appear, before or among the real ones.

pub type Lead {
  rng: random.Rng,
  fault_chance: F64,
  in_flight: [u8; capacity] = [0; capacity],
  size: Size = 0,
  fragment_size: Size = 1,  // How many bytes have to be in flight before the next ones arrive.
  is_after_zero: Bool = true,
}

// Makes a lead that damages each send with this chance, from 0 to 1.
pub fn Lead.new(fault_chance: F64, seed: Int) -> Lead {
  Lead { rng: random.new(seed), fault_chance }
}

// Puts bytes on the lead, and returns whether they'll arrive untouched and straight after a zero.
// Call `receive` before sending more.
pub fn Lead.send(edit self, bytes: [u8]) -> Bool {
  require 0 < bytes.size <= max_send_size, @size < max_fragment_size

  is_damaged = @rng.chance(@fault_chance)
  is_intact = @is_after_zero and not is_damaged
  if is_damaged { @put_damaged(bytes) } else { @put(bytes) }
  is_intact
}

// Hands on each fragment that has filled up.
pub fn Lead.receive(edit self, arrive: fn([u8])) {
  var at: Size = 0
  while at + @fragment_size <= @size {
    arrive(@in_flight[at..at + @fragment_size])
    at += @fragment_size
    @fragment_size = 1 + @rng.below(max_fragment_size)
  }

  if at > 0 {
    @in_flight.copy_items(at, 0, @size - at)
    @size -= at
  }
}

// Hands on all that's still in flight.
pub fn Lead.drain(edit self, arrive: fn([u8])) {
  arrive(@in_flight[..@size])
  @size = 0
}

fn Lead.put_damaged(edit self, bytes: [u8]) {
  start = @rng.below(bytes.size)
  end = start + 1 + @rng.below(bytes.size - start)
  @put(bytes[..start])
  match Fault.all[@rng.below(Fault.all.size)] {
    :flipped_bit => {
      @put([bytes[start] ^ (u8(1) << @rng.below(8))])
      @put(bytes[start + 1..])
    }
    :dropout => @put(bytes[end..])
    :short => {
      for _ in start..end { @put([0]) }
      @put(bytes[end..])
    }
    :crackle => {
      for _ in 0..=@rng.below(max_crackle_size) { @put([u8.wrap(@rng.next())]) }
      @put(bytes[start..])
    }
  }
}

fn Lead.put(edit self, bytes: [u8]) {
  @in_flight[@size..@size + bytes.size].copy_from(bytes)
  @size += bytes.size
  if bytes.last() is some(last) { @is_after_zero = last == 0 }
}
