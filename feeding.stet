// How a Decoder goes through a fragment. It stores the unfinished frame up to each delimiter, and
// leaves each whole frame to judging.stet.
part of framer

// After this many bytes with no delimiter, the library's search and copy are faster.
const max_size_by_steps = 256

simd fn Decoder.feed_from(edit self, fragment: [u8], from: Size, deliver: fn([u8])) {
  require from < fragment.size
  claim if fragment.last() == delimiter { @filled == 0 }
  claim @buffer.size == old @buffer.size and @max_message_size == old @max_message_size
  spec was_faithful =
    (old self).has_heard(old @heard + fragment[..from]) and (from == 0 or fragment.size < word_size)
  claim @heard == old @heard
  claim if was_faithful { @has_heard(@heard + fragment) }

  var at = from
  loop {
    invariant at == from or @filled == 0

    // All of the fragment before `at` has been dealt with.
    invariant at <= fragment.size and if was_faithful { @has_heard(@heard + fragment[..at]) }
    decreases fragment.size - at

    spec before_run = self
    end = @store_until_delimiter(fragment, at)
    proof if was_faithful { run_is_heard(self, before_run, @heard, fragment, at, end) }
    if end >= fragment.size { return }

    spec before_end = self
    @end_stored_frame(deliver)
    proof if was_faithful { delimiter_is_heard(self, before_end, @heard, fragment, end) }
    at = @pass_short_frames(fragment, end + 1, deliver)
  }
}

// Adds to the unfinished frame, and returns where the next delimiter is, or the fragment's size.
inline fn Decoder.store_until_delimiter(edit self, fragment: [u8], from: Size) -> Size {
  require from <= fragment.size
  claim from <= result <= fragment.size
  claim @has_stored(old self, fragment, from, result)
  claim result == fragment.size or fragment[result] == delimiter
  claim if from == 0 or old @filled == 0 or fragment.size < word_size {
    @has_kept(old self, fragment, from, result)
  }

  if fragment.size >= window { return @store_by_steps(fragment, from, window) }
  if fragment.size >= word_size { return @store_by_steps(fragment, from, word_size) }
  @store_by_bytes(fragment, from)
}

inline fn Decoder.store_by_bytes(edit self, fragment: [u8], from: Size) -> Size {
  require from <= fragment.size
  claim from <= result <= fragment.size
  claim @has_stored(old self, fragment, from, result)
  claim result == fragment.size or fragment[result] == delimiter
  claim @has_kept(old self, fragment, from, result)

  var at = from
  while at < fragment.size and fragment[at] != delimiter {
    @buffer[window + @filled] = fragment[at]
    @filled = min(@filled + 1, @too_long_size())
    at += 1
  }

  at
}

inline fn Decoder.store_by_steps(edit self, fragment: [u8], from: Size, step: Size) -> Size {
  require from <= fragment.size, step == window or step == word_size, step <= fragment.size
  claim from <= result <= fragment.size
  claim @has_stored(old self, fragment, from, result)
  claim result == fragment.size or fragment[result] == delimiter

  // Otherwise a step that began before `from` would overwrite part of the frame.
  spec is_start = from == 0 or old @filled == 0
  claim if is_start { @has_kept(old self, fragment, from, result) }

  var at = from, filled = @filled
  loop {
    // Every byte so far belongs to the frame.
    invariant from <= at <= fragment.size and every i in from..at { fragment[i] != delimiter }

    // It's counted until the frame is too long.
    invariant filled == min(@filled + at - from, @too_long_size())

    // The buffer has those bytes after the ones that it had, until the frame is too long.
    invariant if is_start and filled < @too_long_size() {
      is_appended(@buffer, old @buffer, @filled, fragment, from, at)
    }

    decreases fragment.size - at

    // The fragment's last step may begin before `at`. Those bytes have been stored already, or they
    // come before the frame and land in the spare window.
    first = min(at, fragment.size - step)
    to = window + filled - (at - first)
    @buffer[to..to + step].copy_from(fragment[first..first + step])

    // The whole step is in place, whether or not a delimiter is in it.
    prove if is_start and filled < @too_long_size() {
      is_appended(@buffer, old @buffer, @filled, fragment, from, first + step)
    }

    run = delimiters.run_in_step(fragment, first, step, at - first)
    if run < step {
      @filled = min(filled + run, @too_long_size())
      return at + run
    }

    filled = min(filled + step, @too_long_size())
    at += step
    if at == fragment.size or at - from > max_size_by_steps { break }
  }

  @filled = filled
  if at == fragment.size { at } else { @store_by_search(fragment, at) }
}

fn Decoder.store_by_search(edit self, fragment: [u8], from: Size) -> Size {
  require from <= fragment.size
  claim from <= result <= fragment.size
  claim @has_stored(old self, fragment, from, result)
  claim result == fragment.size or fragment[result] == delimiter
  claim @has_kept(old self, fragment, from, result)

  run = fragment[from..].find_or_end(delimiter)
  count = min(run, @too_long_size() - @filled)
  @buffer[window + @filled..window + @filled + count].copy_from(fragment[from..from + count])
  @filled += count
  from + run
}

// Opens short frames straight from the fragment, and returns the start of the first that's of
// another size or unfinished.
inline fn Decoder.pass_short_frames(
  edit self,
  fragment: [u8],
  from: Size,
  deliver: fn([u8]),
) -> Size {
  require from <= fragment.size
  claim from <= result <= fragment.size
  spec was_faithful = (old self).has_heard(old @heard + fragment[..from]) and old @filled == 0
  claim if was_faithful { @has_heard(@heard + fragment[..result]) }

  if fragment.size < window { return from }

  // This covers at least a window from `at`. It's topped up a frame ahead, so that finding a
  // frame's end doesn't wait for a load whose address depends on the one before.
  var at = from, marks = delimiters.marks_from(fragment, at)
  loop {
    // The mask has every delimiter in the window from `at`, and nothing else.
    invariant at <= fragment.size and delimiters.are_marked(marks, fragment, at)
    decreases fragment.size - at

    // No bit is set beyond the fragment. Testing that here is cheaper than guarding each use below.
    size = masks.first_set_bit(marks)
    if not @is_short(size) or at + size >= fragment.size { return at }
    next_marks = delimiters.marks_from(fragment, at + window)
    proof delimiters.marks_move_on(marks, next_marks, fragment, at, size + 1)
    marks = (marks | (next_marks << window)) >> (size + 1)

    spec before = self
    opened = short.open(fragment[at..at + size])
    @end_short_frame(opened, size, deliver)
    proof if was_faithful {
      short_frame_is_heard(self, before, @heard, fragment, at, size, opened)
    }

    at += size + 1
  }
}
