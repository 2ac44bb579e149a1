// The claims would say nothing if no step could be taken.
test "a history reaches each outcome, and a restarted receiver has a command again" {
  settings = Settings { max_message_size: 8, queue_size: 2, wait_ms: 1, tries: 2, run: 7 }
  var history = History.new(settings, settings)
  history.give_command("a")
  history.pass_time(1)
  history.carry_try(0)
  history.restart_receiver(Settings { ..settings, run: 8 })
  history.carry_try(0)
  history.carry_back(:confirmation(Id { run: 7, number: 1 }))

  history.restart_sender(Settings { ..settings, run: 9 })
  for message in ["b", "c"] { history.give_command(message) }
  for _ in 0..2 { history.pass_time(1) }
  history.carry_try(1)
  expect history.log.handed.map(command => command.message.utf8_lossy()) == ["a", "a", "b"]
  expect history.log.fates.map(fate => fate.outcome) == [:confirmed, :unconfirmed, :unsent]
}

test "a history reaches a retry, and its confirmation" {
  settings = Settings { max_message_size: 8, queue_size: 2, wait_ms: 1, tries: 1, run: 7 }
  var history = History.new(settings, settings)
  history.give_command("a")
  history.pass_time(1)
  expect history.retry() == 1
  history.carry_try(1)
  history.carry_back(:confirmation(Id { run: 7, number: 1 }))
  expect history.log.handed.map(command => command.message.utf8_lossy()) == ["a"]
  expect history.log.fates.map(fate => fate.outcome) == [:unconfirmed, :confirmed]
}

test "a history reaches a halt, and goes on once it's resumed" {
  settings = Settings {
    max_message_size: 8,
    queue_size: 2,
    wait_ms: 1,
    tries: 1,
    run: 7,
    halts: true,
  }

  var history = History.new(settings, settings)
  history.give_command("a")
  history.pass_time(1)
  expect history.give_command("b") fails :halted
  history.resume()
  history.give_command("b")
  history.carry_try(1)
  expect history.log.handed.map(command => command.message.utf8_lossy()) == ["b"]
}
