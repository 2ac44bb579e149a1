// Room for one message, which is allocated when it's made.

must only panic explicitly

pub type Slot { bytes: List<u8>, size: Size = 0 } where size <= bytes.size

pub fn Slot.new(capacity: Size) -> Slot { Slot { bytes: List.filled(capacity, u8(0)) } }

pub fn Slot.capacity(self) -> Size { @bytes.size }

pub fn Slot.message(self) -> [u8] { @bytes[..@size] }

pub fn Slot.store(edit self, message: [u8]) {
  require message.size <= @capacity()
  claim @message() == message and @capacity() == (old self).capacity()

  @bytes[..message.size].copy_from(message)
  @size = message.size
}
