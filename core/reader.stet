// Reads a frame from the wire a bit at a time, from its start to the end of its checksum.
//
// After five equal bits, a sender adds one of the other level, which is called a stuff bit. So no
// frame has six equal bits in this part, and six in a row can signal an error.

part frame_length, proofs/reader

import ./claimed
import ./frame { Bit, Frame, checksum_bits, header_bits, id_bits, max_data_size, size_in_header }

const longest_run = 5
const polynomial: u16 = 0x4599  // This is CAN's CRC-15.

pub type Position = Int where 0 <= it <= header_bits + 8 * max_data_size + checksum_bits

// A new Reader has just read the zero that starts a frame.
pub type Reader {
  // The number of bits since the start, without the stuff bits.
  pub readonly position: Position = 0,
  // Where the checksum begins. It moves once the frame's size has been read.
  content_end: Size = header_bits,
  header: u32 = 0,
  data: u64 = 0,
  // The checksum's own bits are divided too, so a good frame leaves zero here.
  remainder: u16 = 0,
  last_bit: Bit = 0,
  run_length: u8 = 1,
}
  claim 1 <= @run_length <= longest_run and @remainder < 1 << checksum_bits
  claim @content_end
    == header_bits + if @position < header_bits { 0 } else { 8 * size_in_header(@header) }
  claim @position <= @content_end + checksum_bits
  claim @header < 1 << min(@position, header_bits)
  claim @data < 1 << max(min(@position, @content_end) - header_bits, 0)

pub fn Reader.new() -> Reader {
  claim every frame: Frame { result.is_reading(frame) }

  Reader {}
}

pub fn Reader.expects_stuff_bit(self) -> Bool { @run_length == longest_run }

// Whether the next bit is one of the identifier's, or a stuff bit that follows one of those.
pub fn Reader.is_in_arbitration(self) -> Bool {
  @position < id_bits or (@position == id_bits and @expects_stuff_bit())
}

// Returns the next bit if it follows from those before it, as stuff bits and the checksum do. A
// sender reads its own frame, so it gets these from its Reader, and never has to encode them.
pub fn Reader.implied_bit(self) -> Bit? {
  if @expects_stuff_bit() { return 1 - @last_bit }
  if @position >= @content_end { highest_bit(@remainder) } else { none }
}

// Returns false, and reads nothing, if this is a sixth equal bit.
pub fn Reader.push(edit self, bit: Bit) -> Bool {
  proved require not @is_done()

  // It never refuses a sender's bit, and each one brings the frame's end nearer.
  claim every frame: Frame {
    if (old self).is_reading(frame) and bit == (old self).next_bit(frame) {
      result and @is_reading(frame) and @most_bits_left(frame) < (old self).most_bits_left(frame)
    }
  } by {
    content_is_enough(frame)
    if old @position < header_bits { header_grows(frame, old @position) }
    if 0 <= old @position - header_bits < 8 * frame.size {
      data_grows(frame, old @position - header_bits)
    }

    if 0 <= old @position - old @content_end < checksum_bits {
      remainder_empties(old @remainder, old @position - old @content_end)
    }
  }

  is_stuff_bit = @expects_stuff_bit()
  if is_stuff_bit and bit == @last_bit { return false }
  @run_length = @run_length * u8(bit == @last_bit) + 1
  @last_bit = bit
  if is_stuff_bit { return true }

  @remainder = divide_bit(@remainder, bit)
  @position += 1
  if @position <= header_bits {
    @header = (@header << 1) | u32(bit)
    if @position == header_bits { @content_end += 8 * size_in_header(@header) }
  } else if @position <= @content_end {
    @data = (@data << 1) | u64(bit)
  }

  true
}

pub fn Reader.is_done(self) -> Bool {
  @position == @content_end + checksum_bits and not @expects_stuff_bit()
}

// Returns none if the checksum was wrong.
pub fn Reader.frame(self) -> Frame? {
  require @is_done()

  // What was read as it was sent comes out undamaged.
  claim every sent: Frame {
    if @is_reading(sent) { result == sent }
  } by {
    content_is_enough(sent)
  }

  if @remainder == 0 { Frame.from_content(@header, @data) } else { none }
}

// Whether all that has been read is what a sender of this frame sends.
pub spec fn Reader.is_reading(self, frame: Frame) -> Bool {
  opaque

  claim if result and @position >= id_bits { frame.id == @id() }
  claim if result and @implied_bit() is none { @position < header_bits + 8 * frame.size }

  @header == frame.header() >> max(header_bits - @position, 0)
    and @data == frame.first_data_bits(min(@position, @content_end) - header_bits)
    and ends_with_zeros(@remainder, max(@position - @content_end, 0))
    and (@position < header_bits or @content_end == header_bits + 8 * frame.size)
}

// The identifier, once all of it has been read.
pub spec fn Reader.id(self) -> Int {
  Int(@header) >> max(min(@position, header_bits) - id_bits, 0)
}

// The bit that a sender of this frame sends next.
pub spec fn Reader.next_bit(self, frame: Frame) -> Bit {
  if @implied_bit() is some(bit) { return bit }
  if @position < header_bits + 8 * frame.size { frame.content_bit(@position) } else { 1 }
}

// The most bits until the end of this frame's checksum. A stuff bit takes four others to earn.
pub spec fn Reader.most_bits_left(self, frame: Frame) -> Int {
  left = header_bits + 8 * frame.size + checksum_bits - @position
  left + (left + @run_length - 1) / 4
}

fn highest_bit(remainder: u16) -> Bit { u8((remainder >> (checksum_bits - 1)) & 1) }

fn divide_bit(remainder: u16, bit: Bit) -> u16 {
  ((remainder <<% 1) & 0x7fff) ^ (polynomial * u16(highest_bit(remainder) ^ bit))
}
