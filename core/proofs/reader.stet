// Why a Reader that follows a sender's bits ends up with the sender's frame.

part of reader

proof fn header_grows(frame: Frame, position: Int) {
  require 0 <= position < header_bits
  claim frame.header() >> (header_bits - position - 1)
    == ((frame.header() >> (header_bits - position)) << 1) | u32(frame.content_bit(position))
}

proof fn data_grows(frame: Frame, count: Int) {
  require 0 <= count < 8 * frame.size
  claim frame.first_data_bits(count + 1)
    == (frame.first_data_bits(count) << 1) | u64(frame.content_bit(header_bits + count))

  cases count
}

proof fn content_is_enough(frame: Frame) {
  claim frame.header() < 1 << header_bits and size_in_header(frame.header()) == frame.size
  claim Frame.from_content(frame.header(), frame.first_data_bits(8 * frame.size)) == frame
}

spec fn ends_with_zeros(remainder: u16, count: Int) -> Bool {
  0 <= count <= checksum_bits and remainder & ((u16(1) << count) - 1) == 0
}

// Each bit of the checksum just shifts the remainder, so fifteen of them leave nothing.
proof fn remainder_empties(remainder: u16, count: Int) {
  require 0 <= count < checksum_bits
  claim if ends_with_zeros(remainder, count) {
    ends_with_zeros(divide_bit(remainder, highest_bit(remainder)), count + 1)
  } by bits
}

pub proof fn zero_is_lower(reader: Reader, low: Frame, high: Frame) {
  require reader.is_reading(low), reader.is_reading(high), reader.position < id_bits
  claim if reader.next_bit(low) < reader.next_bit(high) { low.id < high.id }

  cases reader.position
}

// This is none if the bit is refused.
pub spec fn Reader.after(self, bit: Bit) -> Reader? {
  if @is_done() { return none }
  var next = self
  if next.push(bit) { next } else { none }
}

// The bits until the end of this frame's checksum, with just the stuff bits that it has.
pub spec fn Reader.bits_left(self, frame: Frame) -> Int {
  opaque

  decreases @most_bits_left(frame)

  if @is_reading(frame) and @after(@next_bit(frame)) is some(next) {
    next.bits_left(frame) + 1
  } else {
    0
  }
}

// A Reader that's following a frame was following it a bit earlier, and has read its next bit.
pub proof fn bit_was_sent(reader: Reader, bit: Bit, frame: Frame) {
  claim if reader.after(bit) is some(next) and next.is_reading(frame) {
    reader.is_reading(frame) and bit == reader.next_bit(frame)
  }

  position = reader.position
  if position < header_bits {
    header_shrinks(frame, position, reader.header, bit)
  } else if position - header_bits < 8 * frame.size {
    data_shrinks(frame, position - header_bits, reader.data, bit)
  } else if 0 <= position - reader.content_end < checksum_bits {
    remainder_was_emptying(reader.remainder, position - reader.content_end, bit)
  }
}

proof fn header_shrinks(frame: Frame, position: Int, header: u32, bit: Bit) {
  require 0 <= position < header_bits, header < 1 << header_bits
  claim if (header << 1) | u32(bit) == frame.header() >> (header_bits - position - 1) {
    header == frame.header() >> (header_bits - position) and bit == frame.content_bit(position)
  }
}

proof fn data_shrinks(frame: Frame, count: Int, data: u64, bit: Bit) {
  require 0 <= count < 8 * frame.size
  claim if data < 1 << 63 and (data << 1) | u64(bit) == frame.first_data_bits(count + 1) {
    data == frame.first_data_bits(count) and bit == frame.content_bit(header_bits + count)
  }

  data_grows(frame, count)
}

// A wrong bit in the checksum leaves a one at the end of the remainder.
proof fn remainder_was_emptying(remainder: u16, count: Int, bit: Bit) {
  require 0 <= count < checksum_bits
  claim if ends_with_zeros(divide_bit(remainder, bit), count + 1) {
    ends_with_zeros(remainder, count) and bit == highest_bit(remainder)
  } by bits
}
