// A link's rules, in terms of packets. Its two halves share nothing, and sender.stet and
// receiver.stet have the rules of each. link.stet turns the packets into frames and back.

must only panic explicitly

import ./link { Event, Milliseconds, NothingToRetry, Refusal, Settings }
import ./packet { Packet }
import ./receiver { Receiver }
import ./sender { Elapsed, Sender }

pub type Action = send(Packet) | tell(Event)

pub type Protocol { pub readonly sender: Sender, pub readonly receiver: Receiver }
  claim @receiver.max_message_size == @sender.settings.max_message_size

pub spec fn Protocol.max_packet_size(self) -> Int {
  @sender.settings.max_message_size + packet.header_size
}

pub fn Protocol.new(settings: Settings) -> Protocol {
  require settings.queue_size > 0

  Protocol { sender: Sender.new(settings), receiver: Receiver.new(settings.max_message_size) }
}

pub fn Protocol.send_reading(self, message: [u8], act: fn(Action)) fails Refusal {
  @sender.send_reading(message, act)
}

pub fn Protocol.send_command(edit self, message: [u8], act: fn(Action)) -> Size fails Refusal {
  @sender.send_command(message, act)
}

pub fn Protocol.retry(edit self, act: fn(Action)) -> Size fails NothingToRetry {
  @sender.retry(act)
}

pub fn Protocol.resume(edit self) { @sender.resume() }

// Takes what was in an intact frame, which is none for a stray.
pub fn Protocol.receive(edit self, incoming: Packet?, act: fn(Action)) {
  match incoming {
    none => @receiver.take_stray()
    some(:reading(message)) => @receiver.take_reading(message, act)
    some(:command(id, message)) => @receiver.take_command(id, message, act)
    some(:confirmation(id)) => @sender.take_confirmation(id, act)
  }
}

pub fn Protocol.note_time(self, elapsed_ms: Milliseconds) -> Elapsed {
  @sender.note_time(elapsed_ms)
}

pub fn Protocol.advance(edit self, elapsed: Elapsed, act: fn(Action)) {
  @sender.advance(elapsed, act)
}
