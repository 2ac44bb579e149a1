part of delimiters

proof fn bits_move_down(mask: u64, count: Int) {
  require 0 <= count < 64
  claim every k in 0..64 { has_bit(mask >> count, k) == has_bit(mask, k + count) } by bits
}

pub proof fn marks_move_on(mask: u64, next: u64, fragment: [u8], at: Int, count: Int) {
  require are_marked(mask, fragment, at), are_marked(next, fragment, at + window)
  require next < 1 << window, 0 <= count <= window
  claim are_marked((mask | u64(next << window)) >> count, fragment, at + count)

  both = mask | u64(next << window)

  bits_move_down(both, count)
}
