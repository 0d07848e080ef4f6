// Works out how long a frame is on the wire, a byte at a time.

part of reader

const checksum_table: List<u16> = List.filled_by(256, byte => remainder_of(u8(byte)))

const stuffing_table = StuffingTable()

// A run of one to four equal bits, as 4 * its bit + its length - 1.
type Run = u8 where it < 8

// The stuff bits that a byte needs, and the run that it leaves.
type Stuffing { count: u8, run: Run }

// The entry for a run and a byte is at 256 * run + byte.
type StuffingTable { entries: List<Stuffing> } where entries.size == 8 * 256
  claim every at, entry in @entries { 4 * entry.count + entry.run % 4 <= 8 + (at / 256) % 4 }

  // A frame's first byte, with its padding, leaves a run of at most three.
  claim every at in 0b1010_1000..0b1010_1100 { @entries[at].run % 4 <= 2 }

fn StuffingTable.new() -> StuffingTable {
  StuffingTable { entries: List.filled_by(8 * 256, at => stuff_byte(u8(at / 256), u8(at % 256))) }
}

inline fn StuffingTable.get(self, run: Run, byte: u8) -> Stuffing {
  @entries[256 * Int(run) + Int(byte)]
}

// Returns the number of bits from a frame's start to the end of its checksum, with the stuff bits.
pub fn stuffed_length(frame: Frame) -> Int {
  // With the bits that follow, that's no more than the bounds on waits allow for.
  claim 34 + 8 * frame.size <= result <= claimed.frame_bits(frame.size) - claimed.tail_bits

  // Leading zeros don't change a checksum, so the header can be taken as three bytes.
  [_, high, middle, low] = frame.header().be_bytes()
  checksum = divide_bytes(divide_bytes(0, [high, middle, low]), frame.data())

  // Both ends are padded to whole bytes, with bits that can't complete a run.
  var run: Run = stuffing_table.get(0, 0b1010_1000 | high).run
  var stuff_bits = count_stuff_bits(edit run, [middle, low])
  stuff_bits += count_stuff_bits(edit run, frame.data())
  stuff_bits += count_stuff_bits(edit run, ((checksum << 1) | (~checksum & 1)).be_bytes())
  1 + header_bits + 8 * frame.size + checksum_bits + stuff_bits
}

fn divide_bytes(start: u16, bytes: [u8]) -> u16 {
  require start < 0x8000
  claim result < 0x8000

  var remainder = start
  for byte in bytes {
    remainder = ((remainder <<% 8) & 0x7fff) ^ checksum_table[u8(remainder >> 7) ^ byte]
  }

  remainder
}

fn count_stuff_bits(edit run: Run, bytes: [u8]) -> Int {
  // Each stuff bit takes four bits to earn, which may have begun in the run before.
  claim 0 <= result and 4 * result + run % 4 <= 8 * bytes.size + old run % 4

  var count = 0
  for byte in bytes {
    stuffing = stuffing_table.get(run, byte)
    count += stuffing.count
    run = stuffing.run
  }

  count
}

fn remainder_of(byte: u8) -> u16 {
  var remainder: u16 = 0
  for k in reverse 0..8 { remainder = divide_bit(remainder, (byte >> k) & 1) }
  remainder
}

fn stuff_byte(run: Run, byte: u8) -> Stuffing {
  claim 4 * result.count + result.run % 4 <= 8 + run % 4
  claim if run == 0 and byte >> 2 == 0b10_1010 { result.run % 4 <= 2 }

  var last_bit = run / 4, length = run % 4 + 1, count: u8 = 0
  for k in reverse 0..8 {
    bit = (byte >> k) & 1
    length = if bit == last_bit { length + 1 } else { 1 }
    last_bit = bit
    if length == longest_run { (last_bit, length, count) = (1 - bit, 1, count + 1) }
  }

  Stuffing { count, run: 4 * last_bit + length - 1 }
}
