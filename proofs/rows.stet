part of rows

// The place of this lane, or of one that far beyond the row's start.
pub spec fn place_of(lane: Int) -> Int { min(first_place + lane, 255) }

pub spec fn are_twins(both: Twins) -> Bool {
  every k in 0..size { both[k + size] == both[k] }
}

// The codes from `lane` lead to `target`, which is at least `span` lanes on unless they stop
// sooner. `visited` has a bit for each of its twin's lanes that they left on the way.
spec fn has_hopped(
  row: Twins,
  lane: Int,
  first_bit: Int,
  span: Int,
  target: u8,
  visited: u8,
) -> Bool {
  reached = Int(target) - first_place
  0 <= lane < size
    and 0 <= first_bit <= 8
    and lane <= reached
    and target == place_of(code_from(row, lane, min(reached, size)))
    and (reached >= min(lane + span, size) or row[reached] == 0)
    and every bit in 0..8 {
      if has_bit(visited, bit) {
        code_from(row, lane, first_bit + bit) == first_bit + bit
      } else {
        code_from(row, lane, first_bit + bit) != first_bit + bit or first_bit + bit >= reached
      }
    }
}

spec fn have_hopped(row: Twins, span: Int, targets: Twins, visited: Twins) -> Bool {
  every k in 0..2 * size {
    has_hopped(row, k % size, 8 * (k / size), span, targets[k], visited[k])
  }
}

proof fn first_hop(row: Twins, targets: Twins) {
  require are_twins(row), every k in 0..2 * size { targets[k] == min(places[k] + row[k], 255) }
  claim have_hopped(row, 1, targets, own_bits)

  prove every k in 0..2 * size {
    has_hopped(row, k % size, 8 * (k / size), 1, targets[k], own_bits[k])
  } by {
    prove places[k] == first_place + k % size
  }
}

proof fn hops_join(
  row: Twins,
  lane: Int,
  first_bit: Int,
  span: Int,
  middle: u8,
  visited: u8,
  target: u8,
  more: u8,
) {
  spec reached = Int(middle) - first_place

  require has_hopped(row, lane, first_bit, span, middle, visited), span >= 1
  require has_hopped(row, reached, first_bit, span, target, more)

  claim has_hopped(row, lane, first_bit, 2 * span, target, visited | more)

  prove every limit in reached..size + 1 {
    code_from(row, reached, limit) == code_from(row, lane, limit)
  } by {
    hops.add_up(row, lane, reached, limit)
  }
}

// What `shuffled` finds in one lane.
pub spec fn looked_up(table: Twins, k: Int, place: u8) -> u8 {
  require 0 <= k < 2 * size

  if place >= end_place { 0 } else { table[size * (k / size) + Int(place) % size] }
}

proof fn hops_double(
  row: Twins,
  span: Int,
  targets: Twins,
  visited: Twins,
  next_targets: Twins,
  next_visited: Twins,
) {
  require span >= 1, have_hopped(row, span, targets, visited)
  require every k in 0..2 * size {
    next_visited[k] == visited[k] | looked_up(visited, k, targets[k])
  }

  require every k in 0..2 * size {
    next_targets[k] == max(looked_up(targets, k, targets[k]), targets[k])
  }

  claim have_hopped(row, 2 * span, next_targets, next_visited)

  prove every k in 0..2 * size {
    has_hopped(row, k % size, 8 * (k / size), 2 * span, next_targets[k], next_visited[k])
  } by {
    if targets[k] < end_place {
      other = size * (k / size) + Int(targets[k]) % size
      hops_join(
        row,
        k % size,
        8 * (k / size),
        span,
        targets[k],
        visited[k],
        targets[other],
        visited[other],
      )
    }
  }
}

// After 16 hops, the codes have left the row or stopped.
proof fn hops_are_done(row: Twins, targets: Twins, visited: Twins, entry: u8, k: Int) {
  spec first = Int(entry) - first_place

  require have_hopped(row, size, targets, visited), entry >= first_place, 0 <= k < 2 * size

  claim max(looked_up(targets, k, entry), entry) == place_of(code_from(row, first, size))
  claim if code_from(row, first, size) >= size {
    (looked_up(visited, k, entry) & own_bits[k] != 0)
      == ((k < 8 or k >= 24) and code_from(row, first, k % size) == k % size)
  }

  if entry < end_place {
    other = size * (k / size) + first
    hops.add_up(row, first, min(targets[other] - first_place, size), size)
  }
}
