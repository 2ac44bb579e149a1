// Returns all that arrives when the same bytes are sent 200 times, and how many sends were intact.
fn carry(bytes: [u8], fault_chance: F64, seed: Int) -> (List<u8>, Int) {
  var lead = Lead.new(fault_chance, seed), arrived = List<u8>(), intact = 0
  for _ in 0..200 {
    if lead.send(bytes) { intact += 1 }
    lead.receive(fragment => arrived.extend(fragment))
  }

  lead.drain(fragment => arrived.extend(fragment))
  (arrived, intact)
}

const sample: [u8] = [1, 2, 3, 4, 5, 0]

test "a clean lead changes nothing" (seed: Int) {
  expect carry(sample, 0.0, seed) == (sample.repeat(200), 200)
}

test "a noisy lead delivers at least what it called intact" (seed: Int) {
  (arrived, intact) = carry(sample, 0.3, seed)
  expect 0 < intact < 200 and arrived != sample.repeat(200)
  expect arrived.split(0).list().count(part => part == sample[..5]) >= intact
}

test "the largest sends fit, however they're damaged" (seed: Int) {
  expect carry([u8(7); max_send_size], 1.0, seed).1 == 0
}
