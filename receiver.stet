// The half of a link that hands the other end's messages over to the program.

must only panic explicitly

import ./framer { count_frame }
import ./packet { Id }
import ./protocol { Action }
import ./slot { Slot }

pub type Receiver {
  pub readonly max_message_size: Size,
  pub readonly last_handed: LastHanded,
  pub readonly counts: Counts = Counts {},
}
  claim @last_handed.bytes.capacity() == @max_message_size

pub data Counts {
  repeats: Size = 0,
  strays: Size = 0,

  // The decoder has room for a command's header, so it passes a reading that's a little too long.
  too_long: Size = 0,
}

pub fn Receiver.new(max_message_size: Size) -> Receiver {
  Receiver { max_message_size, last_handed: LastHanded { bytes: Slot.new(max_message_size) } }
}

pub fn Receiver.take_reading(edit self, message: [u8], act: fn(Action)) {
  if message.size > @max_message_size { return count_frame(edit @counts.too_long) }

  act(:tell(:reading(message)))
}

pub fn Receiver.take_command(edit self, id: Id, message: [u8], act: fn(Action)) {
  if message.size > @max_message_size { return count_frame(edit @counts.too_long) }

  if @last_handed.matches(id, message) {
    count_frame(edit @counts.repeats)
  } else {
    @last_handed.store(id, message)
    act(:tell(:command(message)))
  }

  act(:send(:confirmation(id)))
}

pub fn Receiver.take_stray(edit self) { count_frame(edit @counts.strays) }

// The last command that was handed over, if there has been one. The lead keeps its order, and a
// sender never goes back, so only this command can come again.
pub type LastHanded { pub readonly id: Id? = none, pub readonly bytes: Slot }

// The bytes tell it from another command with the same id, whose sender reused a run number.
fn LastHanded.matches(self, id: Id, message: [u8]) -> Bool {
  @id == id and @bytes.message() == message
}

fn LastHanded.store(edit self, id: Id, message: [u8]) {
  require message.size <= @bytes.capacity()

  @id = id
  @bytes.store(message)
}
