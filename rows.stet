// Stuffing and unstuffing within one vector, with no branch on the bytes.

import masks
import ./proofs/hops { code_from, unstuffed_byte }

part proofs/rows

pub const size = 16

pub type Row = [u8; size]

pub inline fn row_of(lane: fn(masks.Lane16) -> u8) -> Row {
  var row = [u8(0); size]
  for k in 0..size { row[k] = lane(k) }
  row
}

pub spec fn byte_of(word: u64, k: Int) -> u8 {
  require 0 <= k < 8

  u8.wrap(word >> (8 * k))
}

pub inline fn of_words(first: u64, second: u64) -> Row {
  claim every k in 0..size {
    result[k] == if k < 8 { byte_of(first, k) } else { byte_of(second, k - 8) }
  }

  var row = [u8(0); size]
  row.store_le64(0, first)
  row.store_le64(8, second)
  row
}

pub inline fn load(bytes: [u8], at: Size) -> Row {
  require at + size <= bytes.size
  claim every k in 0..size { result[k] == bytes[at + k] }

  var row = [u8(0); size]
  for k in 0..size { row[k] = bytes[at + k] }
  row
}

pub inline fn store(edit bytes: [u8], at: Size, row: Row) {
  require at + size <= bytes.size
  claim every i in 0..bytes.size {
    bytes[i] == if at <= i < at + size { row[i - at] } else { (old bytes)[i] }
  }

  for k in 0..size { bytes[at + k] = row[k] }
}

// Returns a bit for each zero.
pub inline fn zeros(row: Row) -> u16 {
  claim every k in 0..64 { has_bit(result, k) == (k < size and row[k] == 0) }

  masks.bitmask_x16(k => row[k] == 0)
}

// How far each lane is from the end of its row.
pub const countdown: Row = row_of(k => u8(size - k))

// Replaces each zero by the distance to the next, or to some end beyond the row, given each lane's
// distance to that end. Also returns the first zero's distance to the end, or 0 if there's none.
pub inline fn stuff(row: Row, distances_to_end: Row) -> (Row, u8) {
  claim result.1 == farthest_zero(row, distances_to_end, 0)
  claim every k in 0..size {
    Int(result.0[k])
      == if row[k] != 0 {
        row[k]
      } else {
        farthest_zero(row, distances_to_end, k) - farthest_zero(row, distances_to_end, k + 1)
      }
  }

  var own = [u8(0); size], stuffed = row
  for k in 0..size {
    own[k] = if row[k] == 0 { distances_to_end[k] } else { 0 }
  }

  // Each lane gets the distance of the first zero from there on, so it steps down just at the
  // zeros.
  ahead = max_with_later(max_with_later(max_with_later(max_with_later(own, 1), 2), 4), 8)
  prove every k in 0..size { is_max_from(own, k, 16, ahead[k]) }
  for k in 0..size {
    stuffed[k] |= ahead[k] -% (if k + 1 < size { ahead[k + 1] } else { 0 })
  }

  (stuffed, ahead[0])
}

// The greatest distance that any zero has, from this lane on.
pub spec fn farthest_zero(row: Row, distances: Row, from: Int) -> Int {
  require 0 <= from <= size
  decreases size - from
  claim 0 <= result <= 255
  claim every k in from..size { row[k] != 0 or distances[k] <= result }
  claim result == 0 or any k in from..size { row[k] == 0 and distances[k] == result }

  if from == size { return 0 }
  max(
    if row[from] == 0 { Int(distances[from]) } else { 0 },
    farthest_zero(row, distances, from + 1),
  )
}

spec fn is_max_from(row: Row, from: Int, count: Int, most: Int) -> Bool {
  0 <= from
    and (every k in from..min(from + count, size) { row[k] <= most })
    and any k in from..min(from + count, size) { row[k] == most }
}

inline fn max_with_later(row: Row, step: Size) -> Row {
  claim every k in 0..size {
    result[k] == max(row[k], if k + step < size { row[k + step] } else { 0 })
  }

  var larger = row
  for k in 0..size {
    larger[k] = max(row[k], if k + step < size { row[k + step] } else { 0 })
  }

  larger
}

// A row twice over, since unstuffing works out a bit for each of 16 lanes, and a lane holds only 8.
// A shuffle treats each half as a row of its own.
pub type Twins = [u8; 2 * size]

pub inline fn twins(row: Row) -> Twins {
  claim every k in 0..2 * size { result[k] == row[k % size] }

  twins_of(k => row[k % size])
}

inline fn twins_of(lane: fn(masks.Lane32) -> u8) -> Twins {
  var both = [u8(0); 2 * size]
  for k in 0..2 * size { both[k] = lane(k) }
  both
}

// A *place* is a lane's number plus `first_place`. Given a place, a shuffle reads that lane, or
// gives zero if the place is beyond the row, since its top bit is then set. 255 stands for any
// place from there on.
pub const first_place: u8 = 0x70
pub const end_place: u8 = first_place + size

const places: Twins = twins(row_of(k => first_place + u8(k)))

// Reads the table at each place. This is written so that it compiles to one shuffle.
pub inline fn shuffled(table: Twins, at: Twins) -> Twins {
  claim every k in 0..2 * size { result[k] == looked_up(table, k, at[k]) }

  var found = [u8(0); 2 * size]
  for k in 0..2 * size {
    found[k] = if at[k] >= end_place { 0 } else { table[(k & size) + Int(at[k] & 15)] }
  }

  found
}

// Moves each place on by its distance.
pub inline fn advanced(from: Twins, distances: Twins) -> Twins {
  claim every k in 0..2 * size { result[k] == min(from[k] + distances[k], 255) }

  var to = from
  for k in 0..2 * size { to[k] = u8(min(u16(from[k]) + u16(distances[k]), 255)) }
  to
}

// The first twin has a bit for each of the first 8 lanes, and the second for each of the others.
const own_bits: Twins = twins_of(k => if k < 8 or k >= 24 { u8(1) << (k % 8) } else { 0 })

// Follows the codes from the one whose place is in every lane of `entry`, and turns each into a
// zero. Returns the row, and in every lane the first place beyond it that the codes lead to. If a
// code is zero, that's its own place instead.
pub inline fn unstuff(row: Twins, entry: Twins) -> (Row, Twins) {
  spec first = Int(entry[0]) - first_place
  spec is_entry = first >= 0 and every k in 0..2 * size { entry[k] == entry[0] }
  spec applies = are_twins(row) and is_entry
  claim if applies {
    every k in 0..2 * size { result.1[k] == place_of(code_from(row, first, size)) }
  }

  claim if applies and code_from(row, first, size) >= size {
    every k in 0..size { result.0[k] == unstuffed_byte(row, first, k) }
  }

  // Each lane is taken to be a code, and knows where some number of hops from it lead, and which
  // lanes they leave from. Each pass doubles that number, from 1 to 16.
  var targets = advanced(places, row), visited = own_bits
  proof if applies { first_hop(row, targets) }
  spec var span = 1
  for _pass in 0..4 {
    invariant span == 1 << _pass and if applies { have_hopped(row, span, targets, visited) }

    spec (old_targets, old_visited) = (targets, visited)
    more = shuffled(visited, targets)
    for k in 0..2 * size { visited[k] |= more[k] }
    targets = followed(targets, targets)
    proof if applies {
      hops_double(row, span, old_targets, old_visited, targets, visited)
    }

    spec span *= 2
  }

  prove every k in 0..2 * size {
    if applies {
      max(looked_up(targets, k, entry[0]), entry[0]) == place_of(code_from(row, first, size))
    }
  } by {
    hops_are_done(row, targets, visited, entry[0], k)
  }

  var codes = shuffled(visited, entry), unstuffed = [u8(0); size]
  for k in 0..2 * size { codes[k] &= own_bits[k] }
  prove every k in 0..size {
    if applies and code_from(row, first, size) >= size {
      (codes[k] | codes[k + size] != 0) == (code_from(row, first, k) == k)
    }
  } by {
    hops_are_done(row, targets, visited, entry[0], k)
    hops_are_done(row, targets, visited, entry[0], k + size)
  }

  for k in 0..size {
    unstuffed[k] = if codes[k] | codes[k + size] == 0 { row[k] } else { 0 }
  }

  (unstuffed, followed(entry, targets))
}

// Replaces each place in the row by its target, which is never before it.
inline fn followed(from: Twins, targets: Twins) -> Twins {
  claim every k in 0..2 * size { result[k] == max(looked_up(targets, k, from[k]), from[k]) }

  var to = shuffled(targets, from)
  for k in 0..2 * size { to[k] = max(to[k], from[k]) }
  to
}
