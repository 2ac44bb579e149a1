type Step = push(List<u8>) | remove_oldest

test "a ring agrees with a plain list" (capacity: u8, steps: List<Step>) {
  var ring = Ring.new(1 + capacity % 4, 5), model = List<List<u8>>()
  for step in steps {
    match step {
      :push(bytes) => if not ring.is_full() {
        ring.push(bytes.first_items(5))
        model.push(copy bytes.first_items(5))
      }
      :remove_oldest => if ring.size > 0 {
        ring.remove_oldest()
        _ = model.remove(0)
      }
    }

    expect List.filled_by(ring.size, index => copy ring.message(index)) == model
    expect ring.is_full() == (model.size == 1 + capacity % 4)
  }
}
