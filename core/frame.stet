// A frame, and where its parts go on the wire. In bits, with the highest of each part first:
//
//   start | identifier | reserved | size | data    | checksum | gap, ack, gap | end | intermission
//   1     | 11         | 3        | 4    | 0 to 64 | 15       | 3             | 7   | 3
//
// The identifier, the reserved zeros and the size are the header. With the data, they're the
// frame's content.

pub const id_bits = 11
pub const id_count = 1 << id_bits
pub const header_bits = 18
pub const checksum_bits = 15
pub const ack_bits = 3
pub const end_bits = 7
pub const intermission_bits = 3
pub const max_data_size = 8

// A zero on the wire overrides a one.
pub type Bit = u8 where it <= 1

// A lower identifier is more urgent.
pub type Id = Int where 0 <= it < id_count

pub type DataSize = Int where 0 <= it <= max_data_size

pub type Frame { pub readonly id: Id, pub readonly size: DataSize, bytes: [u8; max_data_size] }
  // The bytes past `size` are zeros, so frames with the same data are equal.
  claim every at in 0..8 { at < @size or @bytes[at] == 0 }

pub Frame is Equal

pub data TooLong { size: Size }

TooLong is Shown {
  fn text(self) -> Text {
    "a frame holds at most {max_data_size} bytes, and this has {@size}"
  }
}

pub fn Frame.new(id: Id, data: [u8]) -> Frame fails TooLong {
  claim fails == (data.size > 8)
  claim if succeeds { result.id == id and result.data() == data }

  size = DataSize.of(data.size) else fail TooLong { size: data.size }
  var bytes = [u8(0); max_data_size]
  bytes[..size].copy_from(data)
  Frame { id, size, bytes }
}

pub fn Frame.data(self) -> [u8] { @bytes[..@size] }

internal fn Frame.header(self) -> u32 { (u32(@id) << (header_bits - id_bits)) | u32(@size) }

// Position 0 is the identifier's highest bit.
internal fn Frame.content_bit(self, position: Int) -> Bit {
  require 0 <= position < header_bits + 8 * @size
  claim if position < id_bits { result == (@id >> (10 - position)) & 1 }

  if position < header_bits { return u8((@header() >> (header_bits - 1 - position)) & 1) }
  offset = position - header_bits
  (@bytes[offset / 8] >> (7 - offset % 8)) & 1
}

// The number that the first `count` bits of the data make.
internal spec fn Frame.first_data_bits(self, count: Int) -> u64 {
  var word: u64 = 0
  for at in 0..max_data_size { word = (word <<% 8) | u64(@bytes[at]) }
  if 0 < count <= 64 { word >> (64 - count) } else { 0 }
}

// The size has four bits, so noise can make it as much as 15. As in CAN, 9 to 15 mean 8.
internal fn size_in_header(header: u32) -> DataSize { min(Int(header & 0xf), max_data_size) }

// Rebuilds a frame from what was read. The last bit of its data is the lowest bit of `data`.
internal fn Frame.from_content(header: u32, data: u64) -> Frame {
  require header < 1 << header_bits

  size = size_in_header(header)
  aligned: u64 = if size == 0 { 0 } else { data <<% (64 - 8 * size) }
  Frame { id: Int(header >> (header_bits - id_bits)), size, bytes: aligned.be_bytes() }
}
