// A simulated kiln that runs one glaze firing after another, and sends a message each second.
//
// A message is the second (4 bytes), a letter for its kind, and then its fields. Numbers have their
// lowest byte first, so most messages hold a few zeros.
//
//   T  a reading: tenths of a degree Celsius (2 bytes), and percent of full power (1 byte)
//   R  a command to ramp: the target in degrees (2 bytes), degrees an hour (2 bytes), and a name

pub const max_message_size = 32

pub type Message =
  | reading(second: u32, tenths: u16, power: u8)
  | ramp(second: u32, target: u16, rate: u16, name: Str)

table Stage | target: u16 | rate: u16 | hold_seconds: Int | title: Str {
  dry       | 110         | 80        | 1800              | "dry the ware"
  climb     | 1100        | 200       | 0                 | "climb"
  melt      | 1222        | 60        | 900               | "melt the glaze"
  cool      | 60          | 180       | 0                 | "cool"
}

const room_celsius = 20.0

pub type Kiln {
  second: u32 = 0,
  stage: Stage = :dry,
  is_announced: Bool = false,
  seconds_held: Int = 0,
  setpoint: F64 = room_celsius,
  celsius: F64 = room_celsius,
}

pub fn Kiln.new() -> Kiln { Kiln {} }

// Runs for a second, writes that second's message at the buffer's start, and returns its size.
pub fn Kiln.tick(edit self, edit buffer: [u8]) -> Size {
  require buffer.size >= max_message_size

  buffer.store_le32(0, @second)
  @second += 1
  power = @heat()
  if not @is_announced {
    @is_announced = true
    title = @stage.title
    buffer[4] = 'R'
    buffer.store_le16(5, @stage.target)
    buffer.store_le16(7, @stage.rate)
    buffer[9..9 + title.size].copy_from(title)
    return 9 + title.size
  }

  @follow_schedule()
  buffer[4] = 'T'
  buffer.store_le16(5, u16((@celsius * 10.0).to_int() else panic("the temperature is finite")))
  buffer[7] = u8((power * 100.0).to_int() else panic("the power is from 0 to 1"))
  8
}

// Returns the share of full power that was used, which grows with the shortfall.
fn Kiln.heat(edit self) -> F64 {
  power = ((@setpoint - @celsius) * 0.5).clamp(0.0, 1.0)
  @celsius += 0.12 * power - 0.00007 * (@celsius - room_celsius)
  power
}

fn Kiln.follow_schedule(edit self) {
  target = F64(@stage.target)
  step = F64(@stage.rate) / 3600.0
  @setpoint += (target - @setpoint).clamp(-step, step)
  if (@celsius - target).abs() > 3.0 { return }

  @seconds_held += 1
  if @seconds_held > @stage.hold_seconds {
    @stage = Stage.all[(Int(@stage) + 1) % Stage.all.size]
    @seconds_held = 0
    @is_announced = false
  }
}

pub fn parse(bytes: [u8]) -> Message? {
  second = try bytes.le32(0)
  match try bytes.get(4) {
    'T' if bytes.size == 8 => :reading(second, bytes.load_le16(5), bytes[7])
    'R' if bytes.size >= 9 => {
      :ramp(second, bytes.load_le16(5), bytes.load_le16(7), try bytes[9..].utf8())
    }
    else => none
  }
}
