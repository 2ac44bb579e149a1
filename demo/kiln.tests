test "a firing goes through each stage, peaks at its target, and starts again" {
  var kiln = Kiln.new(), buffer = [u8(0); max_message_size]
  var names = List<Text>(), peak: u16 = 0
  for _ in 0..24 * 3600 {
    size = kiln.tick(edit buffer)
    match parse(buffer[..size]) else panic("the kiln's own messages parse") {
      :reading(_, tenths, _) => peak = max(peak, tenths)
      :ramp(_, _, _, name) => names.push(name)
    }
  }

  expect names[..5] == ["dry the ware", "climb", "melt the glaze", "cool", "dry the ware"]
  expect 12190 <= peak <= 12220
}

test "the messages' layout" {
  expect parse([1, 1, 0, 0, 'T', 200, 0, 50]) == :reading(257, 200, 50)
  expect parse([2, 0, 0, 0, 'R', 110, 0, 80, 0, 'd']) == :ramp(2, 110, 80, "d")
  expect parse([1, 1, 0, 0, 'T', 200, 0]) is none
  expect parse([1, 1, 0, 0, '?', 200, 0, 50]) is none
}
