// Why a Reader that follows a sender's bits ends up with the sender's frame.

part of reader

proof fn header_grows(frame: Frame, position: Int) {
  require 0 <= position < header_bits
  claim frame.header() >> (header_bits - position - 1)
    == ((frame.header() >> (header_bits - position)) << 1) | u32(frame.content_bit(position))
}

proof fn data_grows(frame: Frame, count: Int) {
  require 0 <= count < 8 * frame.size
  claim frame.first_data_bits(count + 1)
    == (frame.first_data_bits(count) << 1) | u64(frame.content_bit(header_bits + count))

  cases count
}

proof fn content_is_enough(frame: Frame) {
  claim frame.header() < 1 << header_bits and size_in_header(frame.header()) == frame.size
  claim Frame.from_content(frame.header(), frame.first_data_bits(8 * frame.size)) == frame
}

spec fn ends_with_zeros(remainder: u16, count: Int) -> Bool {
  0 <= count <= checksum_bits and remainder & ((u16(1) << count) - 1) == 0
}

// Each bit of the checksum just shifts the remainder, so fifteen of them leave nothing.
proof fn remainder_empties(remainder: u16, count: Int) {
  require 0 <= count < checksum_bits
  claim if ends_with_zeros(remainder, count) {
    ends_with_zeros(divide_bit(remainder, highest_bit(remainder)), count + 1)
  } by bits
}

pub proof fn zero_is_lower(reader: Reader, low: Frame, high: Frame) {
  require reader.is_reading(low), reader.is_reading(high), reader.position < id_bits
  claim if reader.next_bit(low) < reader.next_bit(high) { low.id < high.id }

  cases reader.position
}
