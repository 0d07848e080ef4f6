// A plain encoder for tests, written from CAN's rules. It uses none of the package's code.

pub fn bits_of(number: Int, width: Size) -> List<u8> {
  List.filled_by(width, i => u8((number >> (width - 1 - i)) & 1))
}

pub fn number_of(bits: [u8]) -> Int {
  var number = 0
  for bit in bits { number = 2 * number + Int(bit) }
  number
}

// This is long division by x^15 + x^14 + x^10 + x^8 + x^7 + x^4 + x^3 + 1.
pub fn checksum_of(bits: [u8]) -> List<u8> {
  var rest = concat([bits, bits_of(0, 15)])
  for at in 0..bits.size {
    if rest[at] == 0 { continue }
    for power in [15, 14, 10, 8, 7, 4, 3, 0] { rest[at + 15 - power] ^= 1 }
  }

  copy rest[bits.size..]
}

pub fn ends_with_run(bits: [u8], length: Size) -> Bool {
  bits.size >= length and bits.last_items(length).all(bit => bit == bits[bits.size - 1])
}

// Returns a frame's bits on the wire, from its start to the end of its checksum.
pub fn encode(id: Int, data: [u8]) -> List<u8> {
  var content = bits_of(id, 12) + bits_of(data.size, 7)
  for byte in data { content += bits_of(byte, 8) }

  var wire = List<u8>()
  for bit in content + checksum_of(content) {
    wire.push(bit)
    if ends_with_run(wire, 5) { wire.push(1 - bit) }
  }

  wire
}
