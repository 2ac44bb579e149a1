// Makes up the messages that one end of a link sends, and checks what becomes of them. Each is its
// own number (8 bytes) and a text that follows from that.
import link { Outcome }

pub table Breach       | title: Str {
  changed              | "a message was handed over changed"
  out_of_turn          | "a message was handed over twice, or out of order"
  confirmed_not_handed | "a confirmed command wasn't handed over"
  unsent_handed        | "an unsent command was handed over"
  misnumbered          | "a command didn't get its number and one outcome, in order"
}

const command_texts: List<Text> = ["ramp to 1222 C", "hold", "", "open the damper halfway"]
const reading_texts: List<Text> = ["", "1222 C", "door shut"]

pub type Ledger {
  pub readonly commands_given: Size = 0,
  pub readonly outcomes: List<Outcome> = [],
  pub readonly readings_given: Size = 0,
  pub readonly readings_handed: Size = 0,
  pub readonly breaches: Set<Breach> = Set(),

  // The numbers of the latest that were handed over.
  last_command: Size = 0,
  last_reading: Size = 0,
}

pub fn Ledger.new() -> Ledger { Ledger {} }

pub fn Ledger.next_reading(edit self) -> List<u8> {
  @readings_given += 1
  message(@readings_given, reading_texts)
}

// A link may refuse this, so it isn't counted until `note_given`.
pub fn Ledger.next_command(self) -> List<u8> { message(@commands_given + 1, command_texts) }

pub fn Ledger.note_given(edit self, number: Size) {
  @commands_given += 1
  if number != @commands_given { @breaches.add(:misnumbered) }
}

pub fn Ledger.note_reading(edit self, bytes: [u8]) {
  @readings_handed += 1
  number = number_of(bytes, reading_texts, @readings_given) else return @breaches.add(:changed)
  if number <= @last_reading { @breaches.add(:out_of_turn) }
  @last_reading = number
}

pub fn Ledger.note_command(edit self, bytes: [u8]) {
  number = number_of(bytes, command_texts, @commands_given) else return @breaches.add(:changed)
  if number <= @last_command { @breaches.add(:out_of_turn) }
  if @outcomes.get(number - 1) == :unsent { @breaches.add(:unsent_handed) }
  @last_command = number
}

pub fn Ledger.note_outcome(edit self, number: Size, outcome: Outcome) {
  @outcomes.push(outcome)
  if number != @outcomes.size { @breaches.add(:misnumbered) }

  // No later command can have been written yet.
  if outcome is :confirmed and number != @last_command { @breaches.add(:confirmed_not_handed) }
  if outcome is :unsent and number <= @last_command { @breaches.add(:unsent_handed) }
}

// Call this once every command has had time for its outcome.
pub fn Ledger.close(edit self) {
  if @outcomes.size != @commands_given { @breaches.add(:misnumbered) }
}

fn message(number: Size, texts: [Text]) -> List<u8> {
  concat([u64(number).le_bytes(), texts[number % texts.size]])
}

// Returns none unless the bytes are exactly one of the messages that were given.
fn number_of(bytes: [u8], texts: [Text], given: Size) -> Size? {
  number = try Size.of(try bytes.le64(0))
  if 1 <= number <= given and bytes == message(number, texts) { number } else { none }
}
