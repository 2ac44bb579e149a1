import ./plain { Piece, run_of }

// The buffer has no more room than `stuff` asks for.
fn stuffed(bytes: [u8]) -> List<u8> {
  var buffer = copy bytes
  buffer.grow_by(max_overhead(bytes.size), 0)
  size = stuff(edit buffer, bytes.size)
  copy buffer[..size]
}

test "short inputs, worked by hand" {
  expect stuffed([]) == [1]
  expect stuffed([0]) == [1, 1]
  expect stuffed([0, 0x11, 0]) == [1, 2, 0x11, 1]
  expect stuffed([0x11, 0x22, 0, 0x33]) == [3, 0x11, 0x22, 2, 0x33]
  expect stuffed([0x11, 0, 0, 0]) == [2, 0x11, 1, 1, 1]
}

test "full blocks, worked by hand" {
  full = run_of(254)
  expect stuffed(full) == concat([[255], full])
  expect stuffed(concat([[0], full])) == concat([[1, 255], full])
  expect stuffed(concat([full, [7]])) == concat([[255], full, [2, 7]])
  expect stuffed(concat([full, [0]])) == concat([[255], full, [1, 1]])
}

test "stuffing matches the plain version" (pieces: List<Piece>) {
  bytes = plain.bytes_of(pieces)
  expect stuffed(bytes) == plain.stuff(bytes)
}

test "input with no zero takes all of the overhead, at every size" {
  for size in 0..800 {
    expect stuffed(run_of(size)).size == size + max_overhead(size)
  }
}
