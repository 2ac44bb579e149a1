// Finds the delimiters in a fragment, many bytes at a time. Each is marked by a bit in a mask.

import masks
import ./framer { delimiter }

part proofs/delimiters

// A fragment is searched and copied a window at a time, or a word at a time if it's smaller.
pub const window = 32
pub const word_size = 8

// Counts the bytes from `first + skipped` to the next delimiter, or to the end of the step.
pub inline fn run_in_step(fragment: [u8], first: Size, step: Size, skipped: Size) -> Size {
  require step == window or step == word_size, first + step <= fragment.size, skipped <= step
  claim result <= step - skipped
  claim every k in skipped..skipped + result { fragment[first + k] != delimiter }
  claim skipped + result == step or fragment[first + skipped + result] == delimiter

  marks = if step == window {
    marks_in_window(fragment, first)
  } else {
    u64(masks.bitmask_x16(k => fragment[first + k % word_size] == delimiter))
  }

  clear_bits_between(marks, skipped, step)
}

// Counts the bits that are clear from `start` on, and stops at `end`.
inline fn clear_bits_between(mask: u64, start: Size, end: Size) -> Size {
  require start <= end <= window
  claim result <= end - start
  claim every k in 0..64 {
    if start <= k < start + result { not has_bit(mask, k) }
  } by bits

  claim start + result == end or has_bit(mask, start + result) by bits

  ((mask | (1 << end)) >> start).trailing_zeros()
}

// Each bit is for a delimiter, and none is left out in the window from `at`.
pub spec fn are_marked(mask: u64, fragment: [u8], at: Int) -> Bool {
  0 <= at and every k in 0..64 {
    is_delimiter = at + k < fragment.size and fragment[at + k] == 0
    if has_bit(mask, k) { is_delimiter } else { k >= window or not is_delimiter }
  }
}

// Returns a bit for each delimiter in the window from `at`, or in as much of it as there is.
pub inline fn marks_from(fragment: [u8], at: Size) -> u64 {
  require window <= fragment.size, at < fragment.size + window
  claim result < 1 << window
  claim are_marked(result, fragment, at)

  first = min(at, fragment.size - window)
  marks_in_window(fragment, first) >> (at - first)
}

inline fn marks_in_window(fragment: [u8], first: Size) -> u64 {
  require first + window <= fragment.size
  claim every k in 0..64 {
    has_bit(result, k) == (k < window and fragment[first + k] == delimiter)
  }

  u64(masks.bitmask_x32(k => fragment[first + k] == delimiter))
}
