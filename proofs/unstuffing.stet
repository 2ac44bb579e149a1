part of cobs

// The codes lead to `at`, and those before it have become zeros.
spec fn has_hopped_to(buffer: [u8], input: [u8], at: Int) -> Bool {
  0 < input.size
    and buffer.size == input.size
    and 0 <= at
    and buffer[0] == 0
    and (at > 0 or input[0] == 0)
    and code_from(input, 0, min(at, input.size)) == at
    and every i in 0..input.size {
      buffer[i] == if i < at { unstuffed_byte(input, 0, i) } else { input[i] }
    }
}

proof fn hop_is_made(buffer: [u8], input: [u8], at: Int) {
  require has_hopped_to(buffer, input, at)
  claim code_from(input, 0, input.size) == code_from(input, at, input.size)
  claim if at < input.size {
    has_hopped_to(buffer.with_item_at(at, 0), input, at + buffer[at])
  }

  prove every limit in min(at, input.size)..input.size + 1 {
    code_from(input, 0, limit) == code_from(input, at, limit)
  } by {
    hops.add_up(input, 0, min(at, input.size), limit)
  }
}

// input[..from] has been unstuffed into buffer[1..to], the open block has `run` more bytes, and
// nothing unread has been overwritten.
spec fn is_unstuffed_up_to(buffer: [u8], input: [u8], from: Int, to: Int, run: Int) -> Bool {
  1 <= to <= from <= input.size
    and buffer.size == input.size
    and 0 <= run <= 254
    and (every i in from..input.size { buffer[i] == input[i] })
    and wire.unstuffed(input) == joined(buffer[1..to], unstuffed_from(input, from, run))
}

proof fn row_is_unstuffed(
  after: [u8],
  before: [u8],
  input: [u8],
  from: Int,
  to: Int,
  run: Int,
  loaded: rows.Twins,
  run_beyond: Int,
) {
  require is_unstuffed_up_to(before, input, from, to, run), from + rows.size <= input.size
  require every k in 0..rows.size { loaded[k] == input[from + k] }
  require 0 <= run_beyond < max_run_beyond_row,
    code_from(loaded, run, rows.size) == rows.size + run_beyond
  require after.size == before.size
  require every i in 0..after.size {
    after[i]
      == if to <= i < to + rows.size { unstuffed_byte(loaded, run, i - to) } else { before[i] }
  }

  claim is_unstuffed_up_to(after, input, from + rows.size, to + rows.size, run_beyond)

  row = after[to..to + rows.size]
  prove every k in 0..rows.size + 1 {
    code_from(loaded, run, k) + from == code_from(input, from + run, from + k)
  } by {
    hops.same_in_copy(loaded, input, from, run, k)
  }

  hops.unstuffed_in_place(input, from, run, row)
}
