part of cobs

// The bytes have moved up by one, and the blocks before `code_at` have their codes. `zeros` has a
// bit for each zero that's left.
spec fn is_closed_up_to(buffer: [u8], bytes: [u8], code_at: Int, zeros: u64) -> Bool {
  0 <= code_at <= bytes.size <= max_medium_size
    and buffer.size == bytes.size + 1
    and (code_at == 0 or bytes[code_at - 1] == 0)
    and (every k in 0..64 {
      has_bit(zeros, k) == (code_at <= k < bytes.size and bytes[k] == 0)
    })
    and (every k in 0..bytes.size { bytes[k] == 0 or buffer[k + 1] == bytes[k] })
    and every at in 0..code_at {
      if at == 0 or bytes[at - 1] == 0 { buffer[at] == next_zero(bytes, at) - at + 1 }
    }
}

// bytes[..read] have been stuffed into buffer[..to], apart from the open block's code.
spec fn is_stuffed_up_to(buffer: [u8], bytes: [u8], read: Int, to: Int, code_at: Int) -> Bool {
  whole = wire.stuffed(bytes)
  start = read - (to - code_at - 1)
  0 <= start <= read <= bytes.size
    and 0 <= code_at < to <= min(buffer.size, whole.size)
    and read <= next_zero(bytes, start)
    and whole[code_at..] == wire.stuffed(bytes[start..])
    and every i in 0..to { i == code_at or buffer[i] == whole[i] }
}

// bytes[read..] are still in the buffer, where they were moved up to.
spec fn is_unread(buffer: [u8], bytes: [u8], read: Int, shift: Int) -> Bool {
  0 <= read
    and 0 <= shift
    and shift + bytes.size <= buffer.size
    and every i in read..bytes.size { buffer[shift + i] == bytes[i] }
}

// The block at `start` is stuffed to `code_at`, and this is what becomes of one of its first 254
// bytes.
proof fn stuffed_from(bytes: [u8], start: Int, code_at: Int, at: Int) {
  spec whole = wire.stuffed(bytes)
  spec to = code_at + 1 + at - start

  require 0 <= start <= bytes.size, 0 <= code_at <= whole.size
  require whole[code_at..] == wire.stuffed(bytes[start..])
  require start <= at < min(bytes.size, start + 254)

  claim to < whole.size and whole[to] == stuffed_byte(bytes, at)
  claim if bytes[at] == 0 { whole[to..] == wire.stuffed(bytes[at + 1..]) }

  blocks.stuffed_at(bytes[start..], at - start)
}

// The block at `start` is stuffed to `code_at`, and this is its code and what follows it.
proof fn block_from(bytes: [u8], start: Int, code_at: Int) {
  spec whole = wire.stuffed(bytes)
  spec size = min(next_zero(bytes, start) - start, 254)
  spec end = code_at + 1 + size
  spec skip = if size == 254 { size } else { size + 1 }

  require 0 <= start <= bytes.size, 0 <= code_at <= whole.size
  require whole[code_at..] == wire.stuffed(bytes[start..])

  claim end <= whole.size and whole[code_at] == size + 1
  claim every i in code_at + 1..end { whole[i] == bytes[start + i - code_at - 1] }
  claim (end == whole.size) == (start + size == bytes.size)
  claim if start + size < bytes.size { whole[end..] == wire.stuffed(bytes[start + skip..]) }
}

// What `put_row` does.
spec fn has_put_row(
  after: [u8],
  before: [u8],
  to: Int,
  row: Row,
  overlap: Int,
  code_at: Int,
  next_code_at: Int,
) -> Bool {
  0 <= to
    and to + rows.size <= after.size
    and after.size == before.size
    and 0 <= overlap <= rows.size
    and 0 <= code_at < to + overlap
    and after[code_at] == to + next_zero(row, overlap) - code_at
    and (every i in 0..after.size {
      i == code_at
        or Int(after[i])
          == if to <= i < to + rows.size { stuffed_byte(row, i - to) } else { before[i] }
    })
    and if next_zero(row, overlap) == rows.size {
      next_code_at == code_at
    } else {
      to + overlap <= next_code_at < to + rows.size
        and row[next_code_at - to] == 0
        and next_zero(row, next_code_at - to + 1) == rows.size
    }
}

// The `count` bytes before `read` belong just before `to`.
spec fn are_in_step(bytes: [u8], read: Int, to: Int, count: Int) -> Bool {
  0 <= count <= min(read, to)
    and read <= bytes.size
    and to <= wire.stuffed(bytes).size
    and every i in to - count..to { wire.stuffed(bytes)[i] == stuffed_byte(bytes, i + read - to) }
}

// The open block's code is in the place of a zero.
spec fn follows_zero(bytes: [u8], read: Int, to: Int, code_at: Int) -> Bool {
  0 <= read - (to - code_at) < bytes.size and bytes[read - (to - code_at)] == 0
}

proof fn row_is_stuffed(
  after: [u8],
  before: [u8],
  bytes: [u8],
  read: Int,
  to: Int,
  row: Row,
  overlap: Int,
  code_at: Int,
  next_code_at: Int,
) {
  require has_put_row(after, before, to, row, overlap, code_at, next_code_at)
  require 0 <= read, read + rows.size <= bytes.size, to + rows.size - code_at <= 255
  require every k in 0..rows.size { row[k] == bytes[read + k] }
  require is_stuffed_up_to(before, bytes, read + overlap, to + overlap, code_at)
  require follows_zero(bytes, read, to, code_at)
  require overlap == 0 or are_in_step(bytes, read + overlap, to + overlap, overlap)
  claim are_in_step(bytes, read + rows.size, to + rows.size, rows.size)
  claim follows_zero(bytes, read, to, next_code_at)
  claim is_stuffed_up_to(after, bytes, read + rows.size, to + rows.size, next_code_at)

  whole = wire.stuffed(bytes)
  start = read - (to - code_at - 1)
  prove every i in to + overlap..to + rows.size {
    i < whole.size and whole[i] == stuffed_byte(bytes, i + read - to)
  } by {
    stuffed_from(bytes, start, code_at, i + read - to)
  }

  prove every k in 0..rows.size + 1 {
    next_zero(row, k) == min(next_zero(bytes, read + k) - read, rows.size)
  }

  if next_code_at != code_at {
    stuffed_from(bytes, start, code_at, next_code_at + read - to)
  }
}

proof fn ends_of_mask(all: u16, overlap: Int, mask: u16) {
  require 0 <= overlap <= 16, mask == all & u16.wrap(0xffff << overlap)
  claim every k in 0..16 { has_bit(mask, k) == (k >= overlap and has_bit(all, k)) } by bits
  claim if mask == 0 {
    mask.trailing_zeros() == 16
  } else {
    has_bit(mask, mask.trailing_zeros())
      and has_bit(mask, 15 - mask.leading_zeros())
      and mask.trailing_zeros() < 16
  } by bits

  claim every k in 0..16 {
    if has_bit(mask, k) { mask.trailing_zeros() <= k <= 15 - mask.leading_zeros() }
  } by bits
}
