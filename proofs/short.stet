part of short

// Which of a message's bytes is in this lane, when a row holds its first word and its last.
spec fn index_of_lane(size: Int, lane: Int) -> Int {
  if lane < 8 { lane } else { lane + size - 16 }
}

// The last lane that has this byte.
spec fn lane_of_index(size: Int, index: Int) -> Int {
  if index < size - 8 { index } else { index + 16 - size }
}

proof fn word_has_bytes(bytes: [u8], at: Int) {
  require 0 <= at, at + 8 <= bytes.size
  claim every k in 0..8 { rows.byte_of(bytes.load_le64(at), k) == bytes[at + k] }
}

// The zero that's farthest from the delimiter is the first.
proof fn farthest_zeros(message: [u8], words: Row, distances: Row) {
  spec size = message.size

  require min_size <= size <= max_size, distances == distances_to_end[size - min_size]
  require every k in 0..16 { words[k] == message[index_of_lane(size, k)] }

  claim rows.farthest_zero(words, distances, 0) == size + 5 - code_for(message, 0, 4)
  claim every i in 0..size {
    if message[i] == 0 {
      rows.farthest_zero(words, distances, lane_of_index(size, i))
          - rows.farthest_zero(words, distances, lane_of_index(size, i) + 1)
        == code_for(message, i + 1, 4)
    }
  }

  prove every k in 0..16 { distances[k] == 4 + size - index_of_lane(size, k) } by { cases size }
  farthest_zero_from(message, words, distances, 0, 0)
  prove every i in 0..size {
    if message[i] == 0 {
      rows.farthest_zero(words, distances, lane_of_index(size, i))
          - rows.farthest_zero(words, distances, lane_of_index(size, i) + 1)
        == code_for(message, i + 1, 4)
    }
  } by {
    farthest_zero_from(message, words, distances, lane_of_index(size, i), i)
    farthest_zero_from(message, words, distances, lane_of_index(size, i) + 1, i + 1)
  }
}

proof fn farthest_zero_from(message: [u8], words: Row, distances: Row, lane: Int, from: Int) {
  spec size = message.size

  require min_size <= size <= max_size, 0 <= from <= size, 0 <= lane <= 16
  require (lane == from and from <= size - 8) or (lane == from + 16 - size and lane >= 8)
  require every k in 0..16 {
    words[k] == message[index_of_lane(size, k)]
      and distances[k] == 4 + size - index_of_lane(size, k)
  }

  claim rows.farthest_zero(words, distances, lane) == size + 5 - from - code_for(message, from, 4)

  zero = next_zero(message, from)
  prove zero == size or words[lane_of_index(size, zero)] == 0
}
