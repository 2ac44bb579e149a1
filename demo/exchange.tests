test "a clean lead confirms every command at its first try" (seed: Int) {
  (controller, kiln) = run(50, 0.0, seed)
  for report in [controller, kiln] {
    expect report.ledger.outcomes == List.filled(50, link.Outcome.confirmed)
    expect report.counts == Counts {} and report.ledger.breaches.is_empty()
    expect report.ledger.readings_handed == report.ledger.readings_given
  }
}

test "however noisy the lead, each command has an outcome and no rule is broken" (
  command_count: u8,
  percent: u8,
  seed: Int,
) {
  (controller, kiln) = run(command_count % 32, F64(percent % 101) / 100.0, seed)
  for report in [controller, kiln] {
    expect report.ledger.outcomes.size == command_count % 32 and report.ledger.breaches.is_empty()
  }
}
