type Step = push(List<u8>) | pop | clear

// Empties a copy of the ring.
fn contents(take ring: Ring) -> List<List<u8>> {
  var slot = Slot.new(ring.max_message_size), messages = List<List<u8>>()
  while ring.size > 0 {
    ring.pop_into(edit slot)
    messages.push(copy slot.message())
  }

  messages
}

test "a ring agrees with a plain list" (capacity: u8, steps: List<Step>) {
  var ring = Ring.new(capacity % 5, 5), slot = Slot.new(5), model = List<List<u8>>()
  for step in steps {
    match step {
      :push(bytes) => if not ring.is_full() {
        ring.push(bytes.first_items(5))
        model.push(copy bytes.first_items(5))
      }
      :pop => if ring.size > 0 {
        ring.pop_into(edit slot)
        expect slot.message() == model.remove(0)
      }
      :clear => {
        ring.clear()
        model.clear()
      }
    }

    expect contents(ring) == model
    expect ring.is_full() == (model.size == capacity % 5)
  }
}
