// The lengths that claims and proofs count on, in bits. They're written out as CAN gives them, and
// not worked out from frame.stet, so that a slip in the code's constants can't change a claim.

// The intermission, from a frame's last bit until the bus is free.
pub const gap_bits = 3

// All that follows a checksum: the acknowledgment with a bit on each side, the seven end bits and
// the intermission.
pub const tail_bits = 13

// The end bits that come before a frame's last bit. Its receivers have it once these have passed.
pub const end_bits_before_last = 6

// A frame of this many bytes, with its intermission and as many stuff bits as it could have.
pub spec fn frame_bits(size: Int) -> Int { 55 + 10 * size }

// The same, for a frame of eight bytes.
pub const longest_frame_bits = 135
