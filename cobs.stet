// Consistent-overhead byte stuffing (Cheshire and Baker, 1999), done in place.
//
// Stuffed bytes are a series of blocks. Each is a code from 1 to 255, and then code - 1 bytes that
// aren't zero. A zero belongs after every block but the last, unless its code is 255.

import masks
import ./proofs/laws
import ./proofs/blocks { code_for, next_zero, starts_stuffed, stuffed_byte }
import ./proofs/hops { code_from, joined, unstuffed_byte, unstuffed_from }
import ./rows { Row }
import ./proofs/wire

part proofs/stuffing, proofs/unstuffing

// The most bytes that a block holds after its code.
const full_run = 254

// The most that stuffing can add to this many bytes.
pub fn max_overhead(size: Int) -> Int { max(1, size.ceil_div(full_run)) }

// Stuffs buffer[..size], and returns the size of the result, which is at the buffer's start too.
pub inline fn stuff(edit buffer: [u8], size: Size) -> Size {
  require size + max_overhead(size) <= buffer.size
  claim size < result <= size + max_overhead(size)
  claim buffer[..result] == wire.stuffed((old buffer)[..size])

  if size <= max_short_size {
    stuff_short(edit buffer, size)
  } else {
    stuff_long(edit buffer, size)
  }
}

// Up to this size, one pass with no branch on the data is faster than searching for zeros.
const max_short_size = 20

// With no full block, each byte moves up by one, and each zero becomes the distance to the next.
inline fn stuff_short(edit buffer: [u8], size: Size) -> Size {
  require size <= max_short_size, size < buffer.size
  claim result == size + 1 and buffer[..result] == wire.stuffed((old buffer)[..size])

  spec bytes = buffer[..size]
  var code: u8 = 1
  for i in reverse 0..size {
    invariant code == code_for(bytes, i, 0) and every k in 0..i { buffer[k] == bytes[k] }
    invariant every k in i..size {
      Int(buffer[k + 1]) == if bytes[k] == 0 { code_for(bytes, k + 1, 0) } else { bytes[k] }
    }

    byte = buffer[i]
    zero_mask = u8(0) -% u8(byte == 0)
    buffer[i + 1] = byte | (code & zero_mask)
    code = (code & ~zero_mask) + 1
  }

  buffer[0] = code
  proof blocks.stuffed_with_tail(buffer, bytes, [])
  size + 1
}

// Four rows cover up to this many bytes, and a word has a bit for each of them.
pub const max_medium_size = 64

// Stuffs buffer[..size] into buffer[..size + 1], as if bytes that aren't zero filled the rest of
// the buffer. The caller writes those afterward, so that they don't have to be read back.
pub inline fn stuff_medium(edit buffer: [u8], size: Size) {
  require rows.size <= size <= max_medium_size, size < buffer.size <= full_run
  claim starts_stuffed(buffer, (old buffer)[..size], buffer.size - size - 1)

  spec bytes = buffer[..size]

  // The rows overlap as much as they have to, so that nothing branches on the size.
  starts = [
    0,
    min(rows.size, size - rows.size),
    min(2 * rows.size, size - rows.size),
    size - rows.size,
  ]
  var loaded = [[u8(0); rows.size]; 4]
  for i in 0..4 { loaded[i] = rows.load(buffer, starts[i]) }
  var zeros: u64 = 0
  prove every i in 0..4 {
    0 <= starts[i] <= size - 16 and every k in 0..16 { loaded[i][k] == bytes[starts[i] + k] }
  }

  for i in 0..4 {
    invariant every k in 0..min(16 * i, size) { buffer[k + 1] == bytes[k] }
    invariant every k in 0..64 {
      has_bit(zeros, k) == (k < min(16 * i, size) and bytes[k] == 0)
    }

    rows.store(edit buffer, 1 + starts[i], loaded[i])
    zeros |= u64(rows.zeros(loaded[i])) << starts[i]
  }

  // Text has few zeros, so two passes are made whether or not they have one to find, which saves a
  // mispredicted branch. A pass that finds none writes a code that's corrected below.
  var code_at = 0
  for _ in 0..2 {
    // The blocks before code_at are closed, and the mask has the zeros that are left.
    invariant is_closed_up_to(buffer[..size + 1], bytes, code_at, zeros)

    code_at = close_block(edit buffer[..size + 1], code_at, edit zeros)
  }

  while zeros != 0 {
    invariant is_closed_up_to(buffer[..size + 1], bytes, code_at, zeros)

    code_at = close_block(edit buffer[..size + 1], code_at, edit zeros)
  }

  buffer[code_at] = u8(buffer.size - code_at)
}

// Closes a block at the first of the zeros, and returns the place for the next one's code.
inline fn close_block(edit buffer: [u8], code_at: Size, edit zeros: u64) -> Size {
  proved require are_ahead(zeros, code_at, buffer.size - 1) and buffer.size <= max_medium_size + 1
  claim are_ahead(zeros, result, buffer.size - 1)
  claim old zeros == 0 or zeros < old zeros
  claim every bytes: List<u8> {
    if is_closed_up_to(old buffer, bytes, code_at, old zeros) {
      is_closed_up_to(buffer, bytes, result, zeros)
    }
  }

  zero_at = 1 + masks.first_set_bit(zeros)
  buffer[code_at] = u8(zero_at - code_at)
  next_code_at = if zeros == 0 { code_at } else { zero_at }
  zeros = masks.clear_first_set_bit(zeros)
  next_code_at
}

// The zeros that are left are among the `size` bytes, and come after the open block's code.
spec fn are_ahead(zeros: u64, code_at: Int, size: Int) -> Bool {
  0 <= code_at <= size and every k in 0..64 {
    if has_bit(zeros, k) { code_at <= k < size }
  }
}

simd fn stuff_long(edit buffer: [u8], size: Size) -> Size {
  require rows.size <= size, size + max_overhead(size) <= buffer.size
  claim size < result <= size + max_overhead(size)
  claim buffer[..result] == wire.stuffed((old buffer)[..size])

  spec bytes = buffer[..size]
  spec shift = max_overhead(size)
  proof laws.stuffing_removes_zeros(bytes)

  // Moving the input up by the whole overhead keeps the writes behind the reads.
  var from = max_overhead(size), to = 1, code_at = 0
  end = from + size
  last_row = rows.load(buffer, size - rows.size)
  buffer.copy_items(0, from, size)
  loop {
    // The block whose code goes at code_at isn't full yet, and nothing unread has been overwritten.
    invariant 0 <= code_at < to <= code_at + full_run and to <= from <= end

    // Only a full block narrows the gap, and it's wide enough for all of those that are left.
    invariant (to - code_at - 1) + (end - from) <= (from - to + 1) * full_run
    invariant is_stuffed_up_to(buffer, bytes, from - shift, to, code_at)
    invariant is_unread(buffer, bytes, from - shift, shift)
    decreases end - from

    spec start = from - shift - (to - code_at - 1)
    proof block_from(bytes, start, code_at)

    // Text may have no zeros at all, so a search comes first.
    room = code_at + 1 + full_run - to
    run = buffer[from..min(end, from + room)].find_or_end(0)
    prove from + run - shift == min(next_zero(bytes, start), start + full_run)
    if to < from { buffer.copy_items(from, to, run) }
    from += run
    to += run
    buffer[code_at] = u8(to - code_at)
    prove every i in 0..to { buffer[i] == wire.stuffed(bytes)[i] }
    if from == end { return to }

    code_at = to
    to += 1
    if run == room { continue }

    // The next code has taken a zero's place. More are likely, so go by rows until a block is
    // nearly full.
    from += 1
    if end - from < rows.size { continue }
    while to + rows.size - code_at <= full_run {
      invariant is_stuffed_up_to(buffer, bytes, from - shift, to, code_at)
      invariant follows_zero(bytes, from - shift, to, code_at)
      invariant end - from >= rows.size or are_in_step(bytes, from - shift, to, rows.size)

      spec before = buffer[..]
      spec old_code_at = code_at
      left = end - from
      if left < rows.size {
        code_at = put_row(edit buffer, to + left - rows.size, last_row, rows.size - left, code_at)
        proof row_is_stuffed(
          buffer,
          before,
          bytes,
          size - rows.size,
          to + left - rows.size,
          last_row,
          rows.size - left,
          old_code_at,
          code_at,
        )
        proof block_from(bytes, size - (to + left - code_at - 1), code_at)
        buffer[code_at] = u8(to + left - code_at)
        return to + left
      }

      row = rows.load(buffer, from)
      code_at = put_row(edit buffer, to, row, 0, code_at)
      proof row_is_stuffed(buffer, before, bytes, from - shift, to, row, 0, old_code_at, code_at)
      from += rows.size
      to += rows.size
    }
  }
}

// Stuffs a row into buffer[to..], and returns the place for the code of the block that's left open.
// That code is written as if its block ended with the row, and is corrected later. The first
// `overlap` bytes have been stuffed before, and come out the same.
inline fn put_row(edit buffer: [u8], to: Size, row: Row, overlap: Size, code_at: Size) -> Size {
  require to + rows.size <= buffer.size, overlap <= rows.size
  require code_at < to + overlap, to + rows.size - code_at <= full_run
  claim has_put_row(buffer, old buffer, to, row, overlap, code_at, result)

  zeros = rows.zeros(row) & u16.wrap(0xffff << overlap)
  proof ends_of_mask(rows.zeros(row), overlap, zeros)
  prove every k in 0..rows.size { has_bit(zeros, k) == (k >= overlap and row[k] == 0) }
  prove zeros.trailing_zeros() == next_zero(row, overlap)
  prove every k in 0..rows.size + 1 {
    rows.farthest_zero(row, rows.countdown, k) == rows.size - next_zero(row, k)
  }

  rows.store(edit buffer, to, rows.stuff(row, rows.countdown).0)
  buffer[code_at] = u8(to + zeros.trailing_zeros() - code_at)
  if zeros == 0 { code_at } else { to + rows.size - 1 - zeros.leading_zeros() }
}

// Undoes the stuffing of the whole buffer, and returns the size of the result, which starts at
// buffer[1] so that its bytes seldom have to move. Returns none if the bytes aren't whole blocks.
// The caller has cut the stream at its zeros, so a zero inside a block isn't looked for.
pub inline fn unstuff(edit buffer: [u8]) -> Size? {
  claim if result is some(size) { size < buffer.size }
  claim is_unstuffed(buffer, old buffer, result)

  if 0 < buffer.size <= max_hopped_size {
    if unstuff_by_hops(edit buffer) { buffer.size - 1 } else { none }
  } else {
    unstuff_long(edit buffer)
  }
}

spec fn is_unstuffed(buffer: [u8], blocks: [u8], size: Size?) -> Bool {
  if size is some(n) {
    n < buffer.size and wire.unstuffed(blocks) == some(buffer[1..1 + n])
  } else {
    wire.unstuffed(blocks) is none
  }
}

// Up to this size, there's too little to gain from rows.
const max_hopped_size = 80

// With no full block, no byte moves, and each code becomes a zero. Returns whether the codes lead
// to the buffer's end.
inline fn unstuff_by_hops(edit buffer: [u8]) -> Bool {
  require 0 < buffer.size <= full_run
  claim wire.unstuffed(old buffer) == if result { some(buffer[1..]) } else { none }

  spec input = buffer[..]
  proof hops.whole_blocks_end_exactly(input, 0)

  // Text has few zeros, so two hops are made whether or not there's a code to hop from, which saves
  // a mispredicted branch. Beyond the end, they find the first code's zero, and stay where they
  // are.
  var at = Int(replace(edit buffer[0], 0))
  for _ in 0..2 {
    proof hop_is_made(buffer, input, at)
    at += replace(edit buffer[if at < buffer.size { at } else { 0 }], 0)
  }

  while at < buffer.size {
    // The codes lead to `at`, and those before it have become zeros.
    invariant has_hopped_to(buffer, input, at)

    proof hop_is_made(buffer, input, at)
    code = replace(edit buffer[at], 0)
    if code == 0 { return false }
    at += code
  }

  proof if at == buffer.size { hops.short_blocks_unstuff(input, buffer[1..]) }
  at == buffer.size
}

// A block that's shorter than this suggests that zeros are frequent, and rows would be faster.
const min_hopped_run = 8

// A row whose last block goes this far beyond it suggests that they no longer are. It's also
// nearer than a full block's end, and than the last place that a row can tell from the others.
const max_run_beyond_row = 64

inline fn unstuff_long(edit buffer: [u8]) -> Size? {
  claim if result is some(size) { size < buffer.size }
  claim is_unstuffed(buffer, old buffer, result)

  spec input = buffer[..]
  var code = try buffer.first(), from = 1, to = 1
  loop {
    invariant if code == 0 {
      wire.unstuffed(input) is none
    } else {
      is_unstuffed_up_to(buffer, input, from, to, code - 1)
    }

    var run = Int(code) - 1
    if run < 0 { return none }
    if run < min_hopped_run {
      var entry = [rows.first_place + u8(run); 2 * rows.size]
      while from + rows.size <= buffer.size {
        // All before `from` is unstuffed, and the open block has `run` bytes to go.
        invariant 0 <= run < max_run_beyond_row and is_unstuffed_up_to(buffer, input, from, to, run)
        invariant every k in 0..2 * rows.size { entry[k] == rows.first_place + run }

        spec before = buffer[..]
        loaded = rows.twins(rows.load(buffer, from))
        (row, exit) = rows.unstuff(loaded, entry)
        run_beyond = Int(exit[0]) - rows.end_place
        if run_beyond < 0 or run_beyond >= max_run_beyond_row { break }
        rows.store(edit buffer, to, row)
        proof row_is_unstuffed(buffer, before, input, from, to, run, loaded, run_beyond)
        for k in 0..2 * rows.size { entry[k] = exit[k] -% rows.size }
        from += rows.size
        to += rows.size
        run = run_beyond
      }
    }

    if run > buffer.size - from { return none }
    spec done = buffer[1..to]
    spec block = input[from..from + run]
    if to < from { buffer.copy_items(from, to, run) }
    to += run
    from += run
    prove buffer[1..to] == done + block
    if from == buffer.size { return to - 1 }

    code = buffer[from]
    from += 1
    if run < full_run {
      buffer[to] = 0
      to += 1
    }
  }
}
