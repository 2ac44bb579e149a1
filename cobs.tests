import ./plain { Piece, run_of }

// The buffer has no more room than `stuff` asks for.
fn stuffed(bytes: [u8]) -> List<u8> {
  var buffer = copy bytes
  buffer.grow_by(max_overhead(bytes.size), 0)
  size = stuff(edit buffer, bytes.size)
  copy buffer[..size]
}

fn unstuffed(bytes: [u8]) -> List<u8>? {
  var buffer = copy bytes
  size = try unstuff(edit buffer)
  copy buffer[1..1 + size]
}

test "short inputs, worked by hand" {
  expect stuffed([]) == [1]
  expect stuffed([0]) == [1, 1]
  expect stuffed([0, 0x11, 0]) == [1, 2, 0x11, 1]
  expect stuffed([0x11, 0x22, 0, 0x33]) == [3, 0x11, 0x22, 2, 0x33]
  expect stuffed([0x11, 0, 0, 0]) == [2, 0x11, 1, 1, 1]
}

test "full blocks, worked by hand" {
  full = run_of(254)
  expect stuffed(full) == concat([[255], full])
  expect stuffed(concat([[0], full])) == concat([[1, 255], full])
  expect stuffed(concat([full, [7]])) == concat([[255], full, [2, 7]])
  expect stuffed(concat([full, [0]])) == concat([[255], full, [1, 1]])
}

test "stuffing matches the plain version" (pieces: List<Piece>) {
  bytes = plain.bytes_of(pieces)
  expect stuffed(bytes) == plain.stuff(bytes)
}

test "input with no zero takes all of the overhead, at every size" {
  for size in 0..800 {
    expect stuffed(run_of(size)).size == size + max_overhead(size)
  }
}

test "unstuffing undoes stuffing" (pieces: List<Piece>) {
  bytes = plain.bytes_of(pieces)
  expect unstuffed(stuffed(bytes)) == bytes
}

test "unstuffing any bytes matches the plain version" (bytes: List<u8>) {
  expect unstuffed(bytes) == plain.unstuff(bytes)
}

test "bytes that aren't whole blocks are refused" {
  expect unstuffed([]) is none
  expect unstuffed([0]) is none
  expect unstuffed([3, 7]) is none
  expect unstuffed([2, 7, 2]) is none
  expect unstuffed(concat([[255], run_of(253)])) is none
}

// Many encoders write one there, and it has only one meaning.
test "an empty block after a last full one is accepted" {
  expect unstuffed(concat([[255], run_of(254), [1]])) == run_of(254)
}

// This crosses the limit of the short path, the edges of vectors and the end of the first block.
test "a zero in each place matches the plain version" {
  for size in [1, 19, 20, 21, 31, 32, 33, 253, 254, 255, 256, 269, 270, 290] {
    for at in 0..size {
      var bytes = run_of(size)
      bytes[at] = 0
      expect stuffed(bytes) == plain.stuff(bytes)
    }
  }
}

// This changes between rows and searches, at each alignment and with a gap behind the reads.
test "frequent zeros around a long run match the plain version" (zeros: u64, before: u8, run: u16) {
  frequent = plain.with_zeros(before, zeros, 1)
  bytes = concat([frequent, run_of(run % 600), frequent])
  expect stuffed(bytes) == plain.stuff(bytes)
  expect unstuffed(plain.stuff(bytes)) == bytes
}

test "a changed byte among frequent zeros is unstuffed as the plain version does" (
  zeros: u64,
  at: u8,
  byte: u8,
) {
  var bytes = plain.stuff(plain.with_zeros(300, zeros, 1))
  bytes[at] = byte
  expect unstuffed(bytes) == plain.unstuff(bytes)
}

test "nothing but zeros becomes nothing but ones and back, at every size" {
  for size in 0..600 {
    expect stuffed(List.filled(size, u8(0))) == List.filled(size + 1, u8(1))
    expect unstuffed(List.filled(size + 1, u8(1))) == List.filled(size, u8(0))
  }
}
