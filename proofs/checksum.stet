part of checksum

proof fn continues(start: u32, first: [u8], second: [u8]) {
  claim crc.crc32c_of(crc.crc32c_of(start, first), second) == crc.crc32c_of(start, first + second)

  all = first + second
  crc.register_after_split(~start, polynomial, all, first.size, second.size)
  crc.register_after_prefix(~start, polynomial, all, first.size, first.size)
  prove all[..first.size] == first and all[first.size..] == second
}

proof fn seed_stands_for_prefix(message: [u8]) {
  claim crc.crc32c_of(seed, message) == wire.checksum(message)

  prove crc.crc32c(0, "kiln") == seed

  continues(0, "kiln".bytes, message)
}

proof fn padding_changes_nothing(padding: Int, row: [u8]) {
  decreases padding
  require 0 <= padding <= min(8, row.size), every k in 0..padding { row[k] == 0 }
  claim crc.crc32c_of(seeds[padding], row) == wire.checksum(row[padding..])

  if padding == 0 {
    seed_stands_for_prefix(row)
  } else {
    zero_leads_to_next_seed(padding)
    continues(seeds[padding], [0], row[1..])
    padding_changes_nothing(padding - 1, row[1..])
    prove row == [0] + row[1..] and row[1..][padding - 1..] == row[padding..]
  }
}

proof fn zero_leads_to_next_seed(padding: Int) {
  require 1 <= padding <= 8
  claim crc.crc32c_of(seeds[padding], [0]) == seeds[padding - 1]

  prove crc.Crc.shift_bits(~seeds[padding], polynomial, 8) == ~seeds[padding - 1] by {
    cases padding
    unfold crc.Crc.shift_bits 9
  }
}
