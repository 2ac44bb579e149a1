part of checksum

proof fn seed_stands_for_prefix(message: [u8]) {
  claim crc.crc32c_of(seed, message) == wire.checksum(message)

  prove crc.crc32c(0, "kiln") == seed
}

proof fn padding_changes_nothing(padding: Int, row: [u8]) {
  decreases padding
  require 0 <= padding <= min(8, row.size), every k in 0..padding { row[k] == 0 }
  claim crc.crc32c_of(seeds[padding], row) == wire.checksum(row[padding..])

  if padding == 0 {
    seed_stands_for_prefix(row)
  } else {
    zero_leads_to_next_seed(padding)
    padding_changes_nothing(padding - 1, row[1..])
  }
}

proof fn zero_leads_to_next_seed(padding: Int) {
  require 1 <= padding <= 8
  claim crc.crc32c_of(seeds[padding], [0]) == seeds[padding - 1]
}
