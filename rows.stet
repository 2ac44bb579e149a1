// Byte stuffing within one vector, with no branch on the bytes.

import arrays
import masks

pub const size = 16

pub type Row = [u8; size]

pub inline fn of_words(first: u64, second: u64) -> Row {
  var row = [u8(0); size]
  row.store_le64(0, first)
  row.store_le64(8, second)
  row
}

pub inline fn load(bytes: [u8], at: Size) -> Row {
  require at + size <= bytes.size

  var row = [u8(0); size]
  for k in 0..size { row[k] = bytes[at + k] }
  row
}

pub inline fn store(edit bytes: [u8], at: Size, row: Row) {
  require at + size <= bytes.size

  for k in 0..size { bytes[at + k] = row[k] }
}

// Returns a bit for each zero.
pub inline fn zeros(row: Row) -> u16 { masks.bitmask_x16(k => row[k] == 0) }

// How far each lane is from the end of its row.
pub const countdown: Row = arrays.filled_by(k => u8(size - k))

// Replaces each zero by the distance to the next, or to some end beyond the row, given each lane's
// distance to that end. Also returns the first zero's distance to the end, or 0 if there's none.
pub inline fn stuff(row: Row, distances_to_end: Row) -> (Row, u8) {
  var own = [u8(0); size], stuffed = row
  for k in 0..size {
    own[k] = if row[k] == 0 { distances_to_end[k] } else { 0 }
  }

  // Each lane gets the distance of the first zero from there on, so it steps down just at the
  // zeros.
  ahead = max_with_later(max_with_later(max_with_later(max_with_later(own, 1), 2), 4), 8)
  for k in 0..size {
    stuffed[k] |= ahead[k] -% (if k + 1 < size { ahead[k + 1] } else { 0 })
  }

  (stuffed, ahead[0])
}

inline fn max_with_later(row: Row, step: Size) -> Row {
  var larger = row
  for k in 0..size {
    larger[k] = max(row[k], if k + step < size { row[k + step] } else { 0 })
  }

  larger
}
