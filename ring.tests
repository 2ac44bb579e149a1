type Step = push(List<u8>) | remove_oldest | clear | clear_and_restore

test "a ring agrees with a plain list" (capacity: u8, steps: List<Step>) {
  var ring = Ring.new(1 + capacity % 4, 5), model = List<List<u8>>()
  for step in steps {
    match step {
      :push(bytes) => if not ring.is_full() {
        ring.push(bytes.first_items(5))
        model.push(copy bytes.first_items(5))
      }
      :remove_oldest => if ring.size > 0 {
        ring.remove_oldest()
        _ = model.remove(0)
      }
      :clear => if ring.size > 0 {
        ring.clear()
        model.clear()
      }
      :clear_and_restore => if ring.size > 0 {
        ring.clear()
        ring.restore_oldest()
        model.truncate(1)
      }
    }

    expect List.filled_by(ring.size, index => copy ring.message(index)) == model
    expect ring.is_full() == (model.size == 1 + capacity % 4)
  }
}
