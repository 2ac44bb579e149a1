import ./plain

test "the checksum matches the plain version, at each size" {
  for message_size in 0..276 {
    message = plain.run_of(message_size)
    expect of(message) == plain.crc32c(concat(["kiln", message]))
  }
}

test "padding a message to a row doesn't change its checksum" (seed_of_bytes: Int) {
  for padding in 0..=8 {
    message = plain.with_zeros(16 - padding, 0x24, seed_of_bytes)
    row = rows.of_words(padded(message.load_le64(0), padding), message.load_le64(8 - padding))
    expect of_row(padding, row) == plain.crc32c(concat(["kiln", message]))
  }
}

test "a zero byte is found in any place, and nothing else is taken for one" {
  bytes: [u8] = [0, 1, 0x7f, 0x80, 0x81, 0xff]
  sum: [u8] = [each(bytes), each(bytes), each(bytes), each(bytes)]
  expect has_zero(sum.load_le32(0)) == sum.has(0)
}
