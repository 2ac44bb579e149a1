// What a link puts in a frame. Numbers have their lowest byte first.
//
//   a reading       f5, the message
//   a command       f6, its sender's run (4 bytes), its number (8 bytes), the message
//   a confirmation  f7, the run and the number of the command that it confirms

must only panic explicitly

// No UTF-8 text has these bytes, so a plain frame of text is never taken for a packet.
const reading_kind: u8 = 0xf5
const command_kind: u8 = 0xf6
const confirmation_kind: u8 = 0xf7

// The size of a kind and an id, which is the most that a packet adds to its message.
pub const header_size = 13

// No two commands from one end have the same id. The number is sent whole, since a shorter one
// would come round again in a long outage, and a new command would be taken for a repeat.
pub data Id { run: u32, number: u64 }

pub type Packet = reading([u8]) | command(Id, [u8]) | confirmation(Id)

pub fn Packet.size(self) -> Int {
  match self {
    :reading(message) => 1 + message.size
    :command(_, message) => header_size + message.size
    :confirmation(_) => header_size
  }
}

// The layout above, for claims.
pub spec fn Packet.spelling(self) -> [u8] {
  match self {
    :reading(message) => [0xf5] + message
    :command(id, message) => [0xf6] + id.spelling() + message
    :confirmation(id) => [0xf7] + id.spelling()
  }
}

spec fn Id.spelling(self) -> [u8] { @run.le_bytes()[..] + @number.le_bytes()[..] }

// Fills `bytes` with the packet.
pub fn Packet.store(self, edit bytes: [u8]) {
  require bytes.size == @size()
  claim bytes == @spelling()

  match self {
    :reading(message) => {
      bytes[0] = reading_kind
      bytes[1..].copy_from(message)
    }
    :command(id, message) => {
      store_header(edit bytes, command_kind, id)
      bytes[header_size..].copy_from(message)
    }
    :confirmation(id) => store_header(edit bytes, confirmation_kind, id)
  }
}

// Returns none if the bytes aren't in the link's format.
pub fn parse(bytes: [u8]) -> Packet? {
  // Every packet reads back as itself, and nothing else reads as one.
  claim every each: Packet { (result == some(each)) == (bytes == each.spelling()) }

  match try bytes.first() {
    packet.reading_kind => :reading(bytes[1..])
    packet.command_kind if bytes.size >= header_size =>
      :command(load_id(bytes), bytes[header_size..])
    packet.confirmation_kind if bytes.size == header_size => :confirmation(load_id(bytes))
    else => none
  }
}

fn store_header(edit bytes: [u8], kind: u8, id: Id) {
  require bytes.size >= header_size
  claim bytes[..header_size] == [kind] + id.spelling()

  bytes[0] = kind
  bytes.store_le32(1, id.run)
  bytes.store_le64(5, id.number)
}

fn load_id(bytes: [u8]) -> Id {
  require bytes.size >= header_size

  Id { run: bytes.load_le32(1), number: bytes.load_le64(5) }
}
