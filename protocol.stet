// A link's rules, in terms of packets. link.stet turns those into frames and back.

must only panic explicitly

import ./link { Event, Refusal, Settings }
import ./packet { Packet }

pub type Protocol {
  pub readonly settings: Settings,
  pub readonly strays: Size = 0,

  // The decoder has room for a command's header, so it passes a reading that's a little too long.
  pub readonly too_long: Size = 0,
}

pub spec fn Protocol.max_packet_size(self) -> Int {
  @settings.max_message_size + packet.header_size
}

pub fn Protocol.new(settings: Settings) -> Protocol { Protocol { settings } }

// Returns the packet to send.
pub fn Protocol.reading(self, message: [u8]) -> Packet fails Refusal {
  if @is_too_long(message) { fail :too_long }
  :reading(message)
}

// Takes the contents of an intact frame.
pub fn Protocol.receive(edit self, bytes: [u8], handle: fn(Event)) {
  match packet.parse(bytes) {
    some(:reading(message)) if @is_too_long(message) => count(edit @too_long)
    some(:reading(message)) => handle(:reading(message))
    else => count(edit @strays)
  }
}

fn Protocol.is_too_long(self, message: [u8]) -> Bool { message.size > @settings.max_message_size }

// This overflows at 2^56. It's kept apart so that it's the only panic that's allowed.
inline fn count(edit total: Size) { total += 1 }
