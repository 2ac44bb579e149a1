import ./plain

test "the checksum matches the plain version, at every padding and on both sides of folding" {
  for message_size in 0..min_folded_size + 20 {
    message = plain.run_of(message_size)
    expect of(message) == plain.crc32c(concat(["kiln", message]))
  }
}

test "a zero byte is found in any place, and nothing else is taken for one" {
  bytes: [u8] = [0, 1, 0x7f, 0x80, 0x81, 0xff]
  sum: [u8] = [each(bytes), each(bytes), each(bytes), each(bytes)]
  expect has_zero(sum.load_le32(0)) == sum.has(0)
}
