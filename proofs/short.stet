part of short

// The sizes of a short frame without its delimiter, which is how `open` is given it.
pub const min_stuffed_size = min_size + overhead - 1
pub const max_stuffed_size = max_size + overhead - 1

// A place is a byte, so it can't tell this lane, far beyond its row, from any later one.
const farthest_lane = 255 - Int(rows.first_place)

// Which of a message's bytes is in this lane, when a row holds its first word and its last.
spec fn index_of_lane(size: Int, lane: Int) -> Int {
  if lane < 8 { lane } else { lane + size - 16 }
}

// The last lane that has this byte.
spec fn lane_of_index(size: Int, index: Int) -> Int {
  if index < size - 8 { index } else { index + 16 - size }
}

proof fn word_has_bytes(bytes: [u8], at: Int) {
  require 0 <= at, at + 8 <= bytes.size
  claim every k in 0..8 { rows.byte_of(bytes.load_le64(at), k) == bytes[at + k] }
}

// The zero that's farthest from the delimiter is the first.
proof fn farthest_zeros(message: [u8], words: Row, distances: Row) {
  spec size = message.size

  require min_size <= size <= max_size, distances == distances_to_end[size - min_size]
  require every k in 0..16 { words[k] == message[index_of_lane(size, k)] }

  claim rows.farthest_zero(words, distances, 0) == size + 5 - code_for(message, 0, 4)
  claim every i in 0..size {
    if message[i] == 0 {
      rows.farthest_zero(words, distances, lane_of_index(size, i))
          - rows.farthest_zero(words, distances, lane_of_index(size, i) + 1)
        == code_for(message, i + 1, 4)
    }
  }

  farthest_zero_from(message, words, distances, 0, 0)
  prove every i in 0..size {
    if message[i] == 0 {
      rows.farthest_zero(words, distances, lane_of_index(size, i))
          - rows.farthest_zero(words, distances, lane_of_index(size, i) + 1)
        == code_for(message, i + 1, 4)
    }
  } by {
    farthest_zero_from(message, words, distances, lane_of_index(size, i) + 1, i + 1)
  }
}

proof fn farthest_zero_from(message: [u8], words: Row, distances: Row, lane: Int, from: Int) {
  spec size = message.size

  require min_size <= size <= max_size, 0 <= from <= size, 0 <= lane <= 16
  require (lane == from and from <= size - 8) or (lane == from + 16 - size and lane >= 8)
  require every k in 0..16 {
    words[k] == message[index_of_lane(size, k)]
      and distances[k] == 4 + size - index_of_lane(size, k)
  }

  claim rows.farthest_zero(words, distances, lane) == size + 5 - from - code_for(message, from, 4)
}

proof fn code_is_cleared(sum: u32, at: Int) {
  spec code = (sum >> (8 * at)) & 0xff

  require 0 <= at < 4

  claim code == wire.bytes_of(sum)[at]
  claim every k in 0..4 {
    wire.bytes_of(sum ^ u32(code << (8 * at)))[k] == if k == at { 0 } else { wire.bytes_of(sum)[k] }
  } by {
    cases at
  }
}

spec fn ends_exactly(bytes: [u8], first: Int) -> Bool {
  first >= 0 and code_from(bytes, first, bytes.size) == bytes.size
}

spec fn unstuffed_four(bytes: [u8], first: Int) -> [u8] {
  require bytes.size == 4, first >= 0

  [
    unstuffed_byte(bytes, first, 0),
    unstuffed_byte(bytes, first, 1),
    unstuffed_byte(bytes, first, 2),
    unstuffed_byte(bytes, first, 3),
  ]
}

// The row has zeros, and then the frame's bytes from after its first code to before its checksum.
spec fn is_aligned(row: Twins, frame: [u8]) -> Bool {
  padding = max_stuffed_size - frame.size
  0 <= padding <= 8 and every k in 0..16 {
    row[k] == if k < padding { 0 } else { frame[k + 1 - padding] }
  }
}

proof fn message_is_aligned(frame: [u8], words: Twins, aligned: Twins) {
  spec size = frame.size - 5

  require min_size <= size <= max_size
  require every k in 0..32 { words[k] == frame[1 + index_of_lane(size, k % 16)] }
  require every k in 0..32 {
    aligned[k] == rows.looked_up(words, k, layouts[size - min_size].sources[k])
  }

  claim rows.are_twins(aligned) and is_aligned(aligned, frame)
  claim every k in 0..32 {
    layouts[size - min_size].first_code_place[k] == rows.first_place + 15 - size
  }

  padding = 16 - size
  prove every k in 0..32 {
    Int(layouts[size - min_size].sources[k])
      == if k % 16 < padding {
        rows.end_place
      } else if k % 16 < 8 {
        k % 16 - padding
      } else {
        k % 16
      }
  }

  prove every k in 0..32 {
    aligned[k] == if k % 16 < padding { 0 } else { frame[k % 16 + 1 - padding] }
  }
}

// The codes are followed through the row, and then from `next` through the checksum.
proof fn frame_is_opened(frame: [u8], aligned: Twins, message: Row, next: Int) {
  spec padding = max_stuffed_size - frame.size
  spec first = min(padding - 1 + frame[0], farthest_lane)
  spec tail = frame[frame.size - 4..]

  require is_aligned(aligned, frame), frame[0] != 0
  require rows.end_place + next == rows.place_of(code_from(aligned, first, 16))
  require next < 0 or every k in 0..16 { message[k] == unstuffed_byte(aligned, first, k) }

  claim next < 0 or every k in 0..padding { message[k] == 0 }
  claim wire.unstuffed(frame)
    == if ends_exactly(tail, next) {
      some(message[padding..] + unstuffed_four(tail, next))
    } else {
      none
    }

  end = frame.size - 4
  hops.whole_blocks_end_exactly(frame, 0)
  hops.add_up(frame, 0, end, frame.size)
  if first < farthest_lane {
    prove every k in padding..17 {
      code_from(aligned, first, k) + 1 - padding == code_from(frame, 0, k + 1 - padding)
    } by {
      hops.same_in_copy(aligned, frame, 1 - padding, first, k)
    }
  }

  if 0 <= next < farthest_lane - rows.size {
    prove every k in 0..5 {
      code_from(tail, next, k) + end == code_from(frame, 0, end + k)
    } by {
      hops.same_in_copy(tail, frame, end, next, k)
      hops.add_up(frame, 0, end, end + k)
    }
  }

  if ends_exactly(tail, next) {
    out = message[padding..] + unstuffed_four(tail, next)

    hops.short_blocks_unstuff(frame, out)
  }
}
