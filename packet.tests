fn bytes_of(packet: Packet) -> List<u8> {
  var bytes = List.filled(packet.size(), u8(0xee))
  packet.store(edit bytes)
  bytes
}

test "the packets' layout" {
  id = Id { run: 0x0403_0201, number: 0x0c0b_0a09_0807_0605 }
  id_bytes: [u8] = [1, 2, 3, 4, 5, 6, 7, 8, 9, 10, 11, 12]
  expect bytes_of(:reading("hot")) == concat([[0xf5], "hot"])
  expect bytes_of(:command(id, "hold")) == concat([[0xf6], id_bytes, "hold"])
  expect bytes_of(:confirmation(id)) == concat([[0xf7], id_bytes])
}

test "each packet reads back as it was stored" (id: Id, message: List<u8>) {
  packets: List<Packet> = [:reading(message), :command(id, message), :confirmation(id)]
  for packet in packets { expect parse(bytes_of(packet)) == packet }
}

test "only a known kind of the right size is a packet" {
  expect parse([]) is none
  for kind in 0..256 {
    for size in [1, 12, 13, 14] {
      is_packet = kind == 0xf5 or (kind == 0xf6 and size >= 13) or (kind == 0xf7 and size == 13)
      expect (parse(List.filled(size, u8(kind))) is not none) == is_packet
    }
  }
}
