import ./frame { DataSize, Id }
import ./plain_wire { bits_of, checksum_of, encode, number_of }

// Returns the frame that a Reader accepts from these bits, if it accepts one.
fn decode(wire: [u8]) -> Frame? {
  var reader = Reader()
  for bit in wire[1..] {
    if not reader.push(bit) { return none }
    if reader.is_done() { return reader.frame() }
  }

  none
}

test "the checksum gives CRC-15/CAN's published check value" {
  bits = "123456789".bytes.flat_map(byte => bits_of(byte, 8))
  var remainder: u16 = 0
  for bit in bits { remainder = divide_bit(remainder, bit) }
  expect remainder == 0x059e
  expect number_of(checksum_of(bits)) == 0x059e
}

test "it reads a frame, and predicts all but its content" (id: Id, bytes: [u8; 8], size: DataSize) {
  frame = Frame(id, bytes[..size])
  var reader = Reader()
  for bit in encode(id, frame.data())[1..] {
    expect not reader.is_done()
    expect bit == (reader.implied_bit() else frame.content_bit(reader.position))
    expect reader.push(bit)
  }

  expect reader.frame() == frame
}

test "a sixth equal bit is refused" {
  var reader = Reader()
  for _ in 0..4 { expect reader.push(0) }
  expect not reader.push(0)
}

test "a frame with any one bit flipped isn't accepted" {
  var wire = encode(0x120, "4.2 m")
  expect decode(wire) == Frame(0x120, "4.2 m")
  wire[each(1..wire.size)] ^= 1
  expect decode(wire) is none
}

test "the tables give a frame's length" (id: Id, bytes: [u8; 8], size: DataSize) {
  expect stuffed_length(Frame(id, bytes[..size])) == encode(id, bytes[..size]).size
}

// Some of these end with a stuff bit after the checksum.
test "the tables give the length of every frame without data" {
  for id in 0..2048 { expect stuffed_length(Frame(id, [])) == encode(id, []).size }
}

// The bounds on waits rely on this. Thirteen bits follow the checksum.
test "a frame takes at most 55 bits, and 10 more for each byte" {
  size = each(0..=8)
  for id in [0x000, 0x078, 0x7c3, 0x7ff] {
    for byte in 0..256 {
      expect stuffed_length(Frame(id, List.filled(size, u8(byte)))) + 13 <= 55 + 10 * size
    }
  }
}
