type Step = hand(Size) | hand_changed(Size) | report(Size, Outcome)

// Two commands are given, and then these things happen.
fn breaches_after(steps: [Step]) -> List<Breach> {
  var ledger = Ledger.new()
  for number in 1..=2 { ledger.note_given(number) }
  for step in steps {
    match step {
      :hand(number) => ledger.note_command(message(number, command_texts))
      :hand_changed(number) => ledger.note_command(message(number, ["x"]))
      :report(number, outcome) => ledger.note_outcome(number, outcome)
    }
  }

  ledger.close()
  ledger.breaches.keys()
}

test "the ledger notices each rule that a command can break" {
  first_lost: Step = :report(1, :unconfirmed)
  second_lost: Step = :report(2, :unconfirmed)
  second_unsent: Step = :report(2, :unsent)
  expect breaches_after([:hand(1), :report(1, :confirmed), second_lost, :hand(2)]) == []
  expect breaches_after([:hand_changed(1), first_lost, second_unsent]) == [:changed]
  expect breaches_after([:hand(3), first_lost, second_unsent]) == [:changed]
  expect breaches_after([:hand(1), :hand(1), first_lost, second_unsent]) == [:out_of_turn]
  expect breaches_after([first_lost, :hand(2), :hand(1), second_lost]) == [:out_of_turn]
  expect breaches_after([:report(1, :confirmed), second_lost]) == [:confirmed_not_handed]
  expect breaches_after([first_lost, second_unsent, :hand(2)]) == [:unsent_handed]
  expect breaches_after([first_lost, :hand(2), second_unsent]) == [:unsent_handed]
  expect breaches_after([second_lost, first_lost]) == [:misnumbered]
  expect breaches_after([first_lost]) == [:misnumbered]
}

test "the ledger notices a repeated or changed reading" {
  var ledger = Ledger.new()
  reading = ledger.next_reading()
  ledger.note_reading(reading)
  expect ledger.breaches.is_empty()
  ledger.note_reading(reading)
  ledger.note_reading(concat([reading, "x"]))
  expect ledger.breaches.keys() == [:out_of_turn, :changed]
}
