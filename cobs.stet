// Consistent-overhead byte stuffing (Cheshire and Baker, 1999), done in place.
//
// Stuffed bytes are a series of blocks. Each is a code from 1 to 255, and then code - 1 bytes that
// aren't zero. A zero belongs after every block but the last, unless its code is 255.

// The most bytes that a block holds after its code.
const full_run = 254

// The most that stuffing can add to this many bytes.
pub fn max_overhead(size: Int) -> Int { max(1, size.ceil_div(full_run)) }

// Stuffs buffer[..size], and returns the size of the result, which is at the buffer's start too.
pub fn stuff(edit buffer: [u8], size: Size) -> Size {
  require size + max_overhead(size) <= buffer.size
  claim size < result <= size + max_overhead(size)
  tested claim not buffer[..result].has(0)

  // Moving the input up by the whole overhead keeps the writes behind the reads.
  var from = max_overhead(size), to = 0
  end = from + size
  buffer.copy_items(0, from, size)
  loop {
    // Only a full block narrows the gap, and it's wide enough for all of those that are left.
    invariant to < from <= end and end - from <= (from - to) * full_run

    run = buffer[from..min(from + full_run, end)].find_or_end(0)
    buffer[to] = u8(run + 1)
    to += 1
    if to < from { buffer.copy_items(from, to, run) }
    to += run
    from += run
    if from == end { return to }
    if run < full_run { from += 1 }  // The next code takes this zero's place.
  }
}

// Undoes the stuffing of the whole buffer, and returns the size of the result, which starts at
// buffer[1] so that its bytes seldom have to move. Returns none if the bytes aren't whole blocks.
// The caller has cut the stream at its zeros, so a zero inside a block isn't looked for.
pub fn unstuff(edit buffer: [u8]) -> Size? {
  claim if result is some(size) { size < buffer.size }

  var code = try buffer.first(), from = 1, to = 1
  loop {
    run = Int(code) - 1
    if run < 0 or run > buffer.size - from { return none }
    if to < from { buffer.copy_items(from, to, run) }
    to += run
    from += run
    if from == buffer.size { return to - 1 }

    code = buffer[from]
    from += 1
    if run < full_run {
      buffer[to] = 0
      to += 1
    }
  }
}
