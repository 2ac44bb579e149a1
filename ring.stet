// A queue of messages, whose memory is all allocated when it's made.

must only panic explicitly

import ./slot { Slot }

pub type Ring {
  pub readonly max_message_size: Size,
  slots: List<Slot>,
  first: Size = 0,
  pub readonly size: Size = 0,
} where first < max(slots.size, 1) and size <= slots.size
  claim every slot in @slots { slot.capacity() == @max_message_size }

pub spec fn Ring.capacity(self) -> Int { @slots.size }

// The oldest is first.
pub spec fn Ring.messages(self) -> [List<u8>] {
  claim result.size == @size

  (@slots[@first..] + @slots[..@first])[..@size].map(slot => slot.message())
}

pub fn Ring.new(capacity: Size, max_message_size: Size) -> Ring {
  claim result.messages() == [] and result.capacity() == capacity

  slots = List.filled_by(capacity, _ => Slot.new(max_message_size))
  Ring { max_message_size, slots }
}

pub fn Ring.is_full(self) -> Bool { @size == @slots.size }

pub fn Ring.push(edit self, message: [u8]) {
  require not @is_full(), message.size <= @max_message_size
  claim @messages() == (old self).messages() + [message]

  @slots[@slot_of(@size)].store(message)
  @size += 1
}

// Moves the oldest message into `slot`. The ring keeps that slot's room, so no bytes are copied.
pub fn Ring.pop_into(edit self, edit slot: Slot) {
  require @size > 0, slot.capacity() == @max_message_size
  claim slot.message() == (old self).messages()[0] and slot.capacity() == @max_message_size
  claim @messages() == (old self).messages()[1..]

  swap(edit slot, edit @slots[@first])
  @first = @slot_of(1)
  @size -= 1
}

pub fn Ring.clear(edit self) {
  claim @messages() == []

  @size = 0
}

fn Ring.slot_of(self, index: Size) -> Size {
  require index <= @slots.size

  if @first + index < @slots.size { @first + index } else { @first + index - @slots.size }
}
