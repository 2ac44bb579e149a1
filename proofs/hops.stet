// Describes unstuffing as following the codes, which is how the code's loops and vectors see it.
import ./wire { unstuffed }

// Follows the codes from the one at `from`, and gives the first place from `limit` on that they
// lead to. A code of zero stops them there.
pub spec fn code_from(bytes: [u8], from: Int, limit: Int) -> Int {
  require 0 <= from, limit <= bytes.size
  decreases limit - from
  claim from <= result and (result >= limit or bytes[result] == 0)

  if from >= limit or bytes[from] == 0 { from } else { code_from(bytes, from + bytes[from], limit) }
}

// What takes the place of bytes[at], if there's a code at `first` and no full block.
pub spec fn unstuffed_byte(bytes: [u8], first: Int, at: Int) -> u8 {
  require 0 <= first, 0 <= at < bytes.size

  if code_from(bytes, first, at) == at { 0 } else { bytes[at] }
}

pub proof fn add_up(bytes: [u8], from: Int, middle: Int, limit: Int) {
  require 0 <= from, middle <= limit <= bytes.size
  claim code_from(bytes, code_from(bytes, from, middle), limit) == code_from(bytes, from, limit)
}

// part[k] is a copy of bytes[k + offset], so its codes lead to the same places.
pub proof fn same_in_copy(part: [u8], bytes: [u8], offset: Int, from: Int, limit: Int) {
  decreases limit - from
  require 0 <= from, 0 <= from + offset, limit <= part.size, limit + offset <= bytes.size
  require every k in from..limit { part[k] == bytes[k + offset] }
  claim code_from(part, from, limit) + offset == code_from(bytes, from + offset, limit + offset)

  if from < limit and part[from] != 0 {
    same_in_copy(part, bytes, offset, from + part[from], limit)
  }
}

pub spec fn joined(done: [u8], rest: List<u8>?) -> List<u8>? {
  if rest is some(bytes) { done + bytes } else { none }
}

// What blocks[from..] unstuffs to, if the block that's open there has `run` more bytes.
pub spec fn unstuffed_from(blocks: [u8], from: Int, run: Int) -> List<u8>? {
  require 0 <= from, 0 <= run

  end = from + run
  if end > blocks.size { return none }
  if end == blocks.size { return blocks[from..] }
  joined(
    if run == 254 { blocks[from..end] } else { blocks[from..end] + [0] },
    unstuffed(blocks[end..]),
  )
}

// The bytes from `from` on become `out`, one for one, until a block could be full.
pub proof fn unstuffed_in_place(blocks: [u8], from: Int, run: Int, out: [u8]) {
  spec end = from + out.size
  spec next = code_from(blocks, from + run, end)

  decreases out.size
  require 0 <= from, 0 <= run, end <= blocks.size, end <= next < from + 254
  require every k in 0..out.size { out[k] == unstuffed_byte(blocks, from + run, from + k) }

  claim unstuffed_from(blocks, from, run) == joined(out, unstuffed_from(blocks, end, next - end))

  if out.size > 0 {
    next_run = if run == 0 { blocks[from] - 1 } else { run - 1 }

    unstuffed_in_place(blocks, from + 1, next_run, out[1..])
  }
}

// Bytes are whole blocks just if their codes lead to their end.
pub proof fn whole_blocks_end_exactly(blocks: [u8], at: Int) {
  decreases blocks.size - at
  require 0 <= at < blocks.size
  claim (unstuffed(blocks[at..]) is not none) == (code_from(blocks, at, blocks.size) == blocks.size)

  if 0 < blocks[at] < blocks.size - at { whole_blocks_end_exactly(blocks, at + blocks[at]) }
}

// With no room for a full block, each code after the first becomes a zero, and nothing moves.
pub proof fn short_blocks_unstuff(blocks: [u8], out: [u8]) {
  require 0 < blocks.size <= 254, out.size == blocks.size - 1
  require code_from(blocks, 0, blocks.size) == blocks.size
  require every k in 0..out.size { out[k] == unstuffed_byte(blocks, 0, 1 + k) }
  claim unstuffed(blocks) == some(out)

  unstuffed_in_place(blocks, 1, blocks[0] - 1, out)
}
