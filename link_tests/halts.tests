// A link that's set to halt takes no new command after an unconfirmed one, until it's resumed.
import ../link { Counts, Settings }
import ./ends { End, command_on_lead, confirmation_on_lead, settle, usual }

// Returns an end that had no room for step "d" of a schedule, and then gave up on "a" to "c".
fn after_lost_steps(settings: Settings) -> End {
  var a = End.new(settings)
  for message in ["a", "b", "c"] { _ = a.command(message) }
  expect a.command("d") fails :queue_full
  a.lose_tries()
  expect a.told() == ["1 unconfirmed", "2 unsent", "3 unsent"]
  a
}

test "unless it's set to halt, a link goes on with a schedule whose earlier steps were lost" {
  var a = after_lost_steps(usual), b = End.new()
  expect a.command("d") == 4
  settle(edit a, edit b)
  expect b.told() == ["command d"] and a.told() == ["4 confirmed"]
}

test "a link that halts takes no later step until it's resumed, even if a retry is confirmed" {
  var a = after_lost_steps(Settings { ..usual, halts: true }), b = End.new()
  expect a.command("d") fails :halted
  expect a.written() == [] and a.retry() == 1
  settle(edit a, edit b)
  expect a.told() == ["1 confirmed"]
  expect a.command("d") fails :halted

  a.link.resume()
  for message in ["b", "c", "d"] { _ = a.command(message) }
  settle(edit a, edit b)
  expect a.told() == ["4 confirmed", "5 confirmed", "6 confirmed"]
  expect b.told() == ["command a", "command b", "command c", "command d"]
}

test "a halted link refuses only new commands, until it's resumed" {
  var a = End.new(Settings { ..usual, queue_size: 1, halts: true }), b = End.new()
  _ = a.command("a")
  a.link.resume()
  a.lose_tries()
  expect a.told() == ["1 unconfirmed"] and a.retry() == 1
  expect a.command("b") fails :halted
  expect a.command("x".repeat(33)) fails :too_long
  a.link.resume()
  expect a.command("b") fails :queue_full
  a.lose_tries()
  expect a.told() == ["1 unconfirmed"]
  expect a.command("b") fails :halted

  a.reading("20 C")
  _ = b.command("door open")
  settle(edit a, edit b)
  expect a.told() == ["command door open"] and b.told() == ["reading 20 C", "1 confirmed"]

  a.link.resume()
  expect a.retry() == 1
  settle(edit a, edit b)
  expect b.told() == ["command a"] and a.told() == ["1 confirmed"]
}

test "a link halts at each unconfirmed command, and starts again unhalted" {
  settings = Settings { ..usual, tries: 1, halts: true }
  var a = End.new(settings)
  for message in ["a", "b"] { _ = a.command(message) }
  a.update(100, [])
  expect a.told() == ["1 unconfirmed", "2 unsent"] and a.retry() == 1

  a.link.resume()
  expect a.command("c") == 3 and a.written() == command_on_lead(7, 1, "a").repeat(2)
  a.update(500, confirmation_on_lead(7, 1))
  expect a.told() == ["1 confirmed"] and a.written() == command_on_lead(7, 3, "c")
  a.update(100, confirmation_on_lead(7, 2))
  expect a.told() == ["3 unconfirmed"]
  expect a.command("d") fails :halted
  expect a.link.counts() == Counts { resends: 1 }

  a = End.new(Settings { ..settings, run: 8 })
  expect a.command("d") == 1
}

type Turn = offer | carry | carry_back | lose | lose_back | wait | retry

test "a link that halts skips no step, though its program ignores every outcome" (
  turns: List<Turn>,
) {
  settings = Settings { ..usual, queue_size: 2, tries: 1, halts: true }
  var a = End.new(settings), b = End.new(), next_step = 0
  for turn in turns.repeat(4) {
    match turn {
      :offer => {
        _ = a.command("step {next_step}") catch _ { continue }
        next_step += 1
      }
      :carry => b.trickle(a.written())
      :carry_back => a.trickle(b.written())
      :lose => _ = a.written()
      :lose_back => _ = b.written()
      :wait => a.advance(100)
      :retry => _ = a.retry() catch _ { continue }
    }
  }

  handed = b.told()
  expect handed == List.filled_by(handed.size, step => "command step {step}")
}
