test "a frame holds up to eight bytes" {
  expect Frame(7, []).data().is_empty()
  expect Frame(7, "12345678").data() == "12345678".bytes
  expect Frame(7, "123456789") fails TooLong { size: 9 }
}

test "the content is the identifier, three zeros, the size and the data" {
  frame = Frame(0b101_0000_0011, [0xc5])
  bits = List.filled_by(26, position => "{frame.content_bit(position)}").join("")
  expect bits == "10100000011" + "000" + "0001" + "11000101"
}

test "a frame is rebuilt from its content" (id: Id, bytes: [u8; 8], size: DataSize) {
  frame = Frame(id, bytes[..size])
  var data: u64 = 0
  for byte in frame.data() { data = (data << 8) | u64(byte) }
  expect Frame.from_content(frame.header(), data) == frame
}

test "a size over eight is read as eight" { expect size_in_header(u32(each(8..16))) == 8 }
