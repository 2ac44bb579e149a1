// A queue of messages, whose memory is all allocated when it's made.

must only panic explicitly

import ./slot { Slot }

pub type Ring {
  pub readonly max_message_size: Size,
  slots: List<Slot>,
  first: Size = 0,
  pub readonly size: Size = 0,
} where first < slots.size and size <= slots.size
  claim every slot in @slots { slot.capacity() == @max_message_size }

pub spec fn Ring.capacity(self) -> Int { @slots.size }

// The oldest is first.
pub spec fn Ring.messages(self) -> [List<u8>] {
  claim result.size == @size

  (@slots[@first..] + @slots[..@first])[..@size].map(slot => slot.message())
}

// This is the oldest message, if there is one.
pub spec fn Ring.in_first_slot(self) -> [u8] { @slots[@first].message() }

pub fn Ring.new(capacity: Size, max_message_size: Size) -> Ring {
  require capacity > 0
  claim result.messages() == [] and result.capacity() == capacity

  slots = List.filled_by(capacity, _ => Slot.new(max_message_size))
  Ring { max_message_size, slots }
}

pub fn Ring.is_full(self) -> Bool { @size == @slots.size }

// The oldest message is at 0.
pub fn Ring.message(self, index: Size) -> [u8] {
  require index < @size
  claim result == @messages()[index]

  @slots[@slot_of(index)].message()
}

pub fn Ring.push(edit self, message: [u8]) {
  require not @is_full(), message.size <= @max_message_size
  claim @messages() == (old self).messages() + [message]

  @slots[@slot_of(@size)].store(message)
  @size += 1
}

pub fn Ring.remove_oldest(edit self) {
  require @size > 0
  claim @messages() == (old self).messages()[1..]

  @first = @slot_of(1)
  @size -= 1
}

// The oldest message stays in its slot, until the next `push` writes over it.
pub fn Ring.clear(edit self) {
  require @size > 0
  claim @messages() == [] and @in_first_slot() == (old self).messages()[0]

  @size = 0
}

// Brings back the message that `clear` left, and none that were behind it.
pub fn Ring.restore_oldest(edit self) {
  require @size == 0
  claim @size == 1 and @messages()[0] == (old self).in_first_slot()

  @size = 1
}

fn Ring.slot_of(self, index: Size) -> Size {
  require index <= @slots.size

  if @first + index < @slots.size { @first + index } else { @first + index - @slots.size }
}
