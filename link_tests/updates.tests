// What a link does when it's given the time and the bytes together.
import ../link { Counts, Milliseconds, Settings }
import ./ends { End, command_on_lead, confirmation_on_lead, reading_on_lead, usual }
import ./plain_link { Seen }

test "a confirmation that came in a pause counts, and the next command has its whole wait" {
  var a = End.new(Settings { ..usual, tries: 1 }), b = End.new()
  for message in ["a", "b"] { _ = a.command(message) }
  b.trickle(a.written())
  expect b.told() == ["command a"]

  a.update(120, b.written())
  expect a.told() == ["1 confirmed"] and a.written() == command_on_lead(7, 2, "b")
  a.advance(99)
  expect a.told() == []
  a.advance(1)
  expect a.told() == ["2 unconfirmed"]
}

test "a pause that brought no confirmation ends the wait, after its bytes are taken in" {
  var a = End.new(Settings { ..usual, tries: 1 })
  for message in ["a", "b"] { _ = a.command(message) }
  a.update(120, reading_on_lead("20 C"))
  expect a.told() == ["reading 20 C", "1 unconfirmed", "2 unsent"]
}

test "an update's time counts against a try, unless an unspoiled confirmation comes with it" {
  var a = End.new(), b = End.new()
  _ = a.command("a")
  first_try = a.written()
  a.update(60, reading_on_lead("20 C"))
  expect a.told() == ["reading 20 C"] and a.written() == []
  a.update(40, [])
  expect a.log.written == first_try

  b.trickle(a.written())
  confirmation = b.written()
  expect b.told() == ["command a"] and confirmation.size == 20
  a.trickle(confirmation[..10])
  a.update(10_000, confirmation[10..])
  expect a.link.counts() == Counts { malformed: 1, resends: 2 }
  expect a.told() == [] and a.log.written == first_try

  b.update(10_000, a.written())
  a.update(0, b.written())
  expect a.told() == ["1 confirmed"]
}

test "one call's events come in the order of the frames that cause them" {
  var a = End.new(Settings { ..usual, tries: 1 })
  for message in ["a", "b"] { _ = a.command(message) }
  _ = a.written()
  confirmation = confirmation_on_lead(7, 1)
  fragment = concat([
    reading_on_lead("20 C"),
    confirmation,
    command_on_lead(7, 1, "door open"),
    confirmation,
  ])

  // An End keeps what's written apart from what's told, so this has a list of its own.
  var events = List<Seen>()
  a.link.update(500, fragment, event => events.push(plain_link.owned(event)))
  expect events == [
    :reading(copy "20 C".bytes),
    :outcome(1, :confirmed),
    :write(command_on_lead(7, 2, "b")),
    :command(copy "door open".bytes),
    :write(confirmation),
  ]

  a.advance(99)
  expect a.told() == [] and a.written() == []
  a.advance(1)
  expect a.told() == ["2 unconfirmed"] and a.written() == []
}

test "a perfect lead confirms each command at its first try, however busy the programs are" (
  pauses: List<(Milliseconds, Milliseconds)>,
) {
  for tries in 1..=2 {
    settings = Settings { ..usual, queue_size: pauses.size + 1, tries }
    var a = End.new(settings), b = End.new(settings)
    for _ in pauses { _ = a.command("hold") }
    for i, (a_pause, b_pause) in pauses {
      b.update(b_pause, a.written())
      a.update(a_pause, b.written())
      expect b.told() == ["command hold"] and a.told() == ["{i + 1} confirmed"]
    }

    expect a.link.counts() == Counts {} and b.link.counts() == Counts {}
  }
}
