// Consistent-overhead byte stuffing (Cheshire and Baker, 1999), done in place.
//
// Stuffed bytes are a series of blocks. Each is a code from 1 to 255, and then code - 1 bytes that
// aren't zero. A zero belongs after every block but the last, unless its code is 255.

import masks

// The most bytes that a block holds after its code.
const full_run = 254

// The most that stuffing can add to this many bytes.
pub fn max_overhead(size: Int) -> Int { max(1, size.ceil_div(full_run)) }

// Stuffs buffer[..size], and returns the size of the result, which is at the buffer's start too.
pub fn stuff(edit buffer: [u8], size: Size) -> Size {
  require size + max_overhead(size) <= buffer.size
  claim size < result <= size + max_overhead(size)
  tested claim not buffer[..result].has(0)

  if size <= max_short_size {
    stuff_short(edit buffer, size)
  } else {
    stuff_long(edit buffer, size)
  }
}

// Up to this size, one pass with no branch on the data is faster than searching for zeros.
const max_short_size = 20

// With no full block, each byte moves up by one, and each zero becomes the distance to the next.
inline fn stuff_short(edit buffer: [u8], size: Size) -> Size {
  require size <= max_short_size, size < buffer.size

  var code: u8 = 1
  for i in reverse 0..size {
    byte = buffer[i]
    zero_mask = u8(0) -% u8(byte == 0)
    buffer[i + 1] = byte | (code & zero_mask)
    code = (code & ~zero_mask) + 1
  }

  buffer[0] = code
  size + 1
}

fn stuff_long(edit buffer: [u8], size: Size) -> Size {
  require 0 < size, size + max_overhead(size) <= buffer.size
  claim size < result <= size + max_overhead(size)

  // Moving the input up by the whole overhead keeps the writes behind the reads.
  var from = max_overhead(size), to = 1, code_at = 0
  end = from + size
  buffer.copy_items(0, from, size)
  loop {
    // The block whose code goes at code_at isn't full yet, and nothing unread has been overwritten.
    invariant 0 <= code_at < to <= code_at + full_run and to <= from

    // Only a full block narrows the gap, and it's wide enough for all of those that are left.
    invariant (to - code_at - 1) + (end - from) <= (from - to + 1) * full_run
    decreases end - from

    // No block can fill up before the end of this many bytes.
    count = min(end - from, code_at + 1 + full_run - to)
    if to < from { buffer.copy_items(from, to, count) }
    code_at += close_blocks(edit buffer[code_at..to + count], to - code_at)
    to += count
    from += count
    buffer[code_at] = u8(to - code_at)
    if from == end { return to }
    if to - code_at > full_run {
      code_at = to
      to += 1
    }
  }
}

const lanes = 16

// bytes[0] is the place for a block's code, and the block has no zero before `start`. Each zero
// from there on closes a block, and is the place for the next one's code. Returns the last such
// place.
inline fn close_blocks(edit bytes: [u8], start: Size) -> Size {
  require 0 < start <= bytes.size <= 1 + full_run
  claim result == 0 or start <= result < bytes.size

  var code_at = 0, at = start
  while at < bytes.size {
    invariant start <= at and code_at < at

    var zeros = zeros_from(bytes, at)
    while zeros != 0 {
      invariant code_at < at + lanes and (code_at == 0 or start <= code_at < bytes.size)
      invariant every k in 0..64 {
        if has_bit(zeros, k) { k < lanes and code_at < at + k < bytes.size }
      }

      zero_at = at + masks.first_set_bit(zeros)
      bytes[code_at] = u8(zero_at - code_at)
      code_at = zero_at
      zeros = masks.clear_first_set_bit(zeros)
    }

    at += lanes
  }

  code_at
}

// Returns a bit for each zero in the `lanes` bytes from `at`, or in as many of them as there are.
inline fn zeros_from(bytes: [u8], at: Size) -> u64 {
  require at < bytes.size
  claim every k in 0..64 {
    if has_bit(result, k) { k < lanes and at + k < bytes.size }
  }

  if bytes.size < lanes {
    return u64(masks.bitmask_x16(k => at + k < bytes.size and bytes[at + k] == 0))
  }

  // Near the end, this reads the last whole vector, and shifts out the bytes before `at`.
  first = min(at, bytes.size - lanes)
  u64(masks.bitmask_x16(k => bytes[first + k] == 0)) >> (at - first)
}

// Undoes the stuffing of the whole buffer, and returns the size of the result, which starts at
// buffer[1] so that its bytes seldom have to move. Returns none if the bytes aren't whole blocks.
// The caller has cut the stream at its zeros, so a zero inside a block isn't looked for.
pub fn unstuff(edit buffer: [u8]) -> Size? {
  claim if result is some(size) { size < buffer.size }

  var code = try buffer.first(), from = 1, to = 1
  loop {
    run = Int(code) - 1
    if run < 0 or run > buffer.size - from { return none }
    if to < from { buffer.copy_items(from, to, run) }
    to += run
    from += run
    if from == buffer.size { return to - 1 }

    code = buffer[from]
    from += 1
    if run < full_run {
      buffer[to] = 0
      to += 1
    }
  }
}
