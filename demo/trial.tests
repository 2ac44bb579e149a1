fn report_of(fault_chance: F64, seed: Int) -> Report {
  var trial = Trial.new(fault_chance, seed)
  trial.run_unwatched(500)
}

test "a clean lead delivers everything" (seed: Int) {
  expect report_of(0.0, seed) == Report { counts: Counts { delivered: 500 }, wrong: 0, missed: 0 }
}

test "a noisy lead loses no intact frame, and delivers nothing wrong" (percent: u8, seed: Int) {
  report = report_of(F64(percent % 101) / 100.0, seed)
  expect report.wrong == 0 and report.missed == 0
}

// With this seed, the lead loses the end of the only frame.
test "a last frame that's cut short is counted" {
  var trial = Trial.new(1.0, 36)
  expect trial.run_unwatched(1).counts.dropped() == 1
}

test "a report covers all that arrived, however the stream ends" (message_count: u8, seed: Int) {
  var trial = Trial.new(1.0, seed)
  report = trial.run_unwatched(message_count)

  // A delimiter would bring out anything that the decoder still held.
  trial.decoder.feed([framer.delimiter], _ => {})
  expect report.counts == trial.decoder.counts
}

test "the audit notices a changed, repeated, late or missing message" {
  var audit = Audit {}
  for second in 0..3 {
    audit.note_sent([u8(second), 0, 0, 0, 'x'])
    audit.expect_latest()
  }

  audit.note_received([1, 0, 0, 0, 'y'])
  audit.note_received([1, 0, 0, 0, 'x'])
  audit.note_received([1, 0, 0, 0, 'x'])
  audit.note_received([0, 0, 0, 0, 'x'])
  expect audit.wrong == 3 and audit.awaited == 2
}
