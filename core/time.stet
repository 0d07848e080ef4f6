// Times and lengths of time, which are all counted in bits.

// A count of bits since the bus was made.
pub type Time = Int where it >= 0

// The clock stops at this time, so its bit never begins.
pub const end_of_time = Int.max_value()

// A length of time. The limit, which is 50 days at 250 kbit/s, keeps a schedule's sums within an
// Int.
pub type BitTime = Int where 0 <= it <= 1 << 40

// The number of bits between the frames of a message, or between the beats of a repeat.
pub type Period = Int where 1 <= it <= 1 << 40

// The number of bits for which a reading may start an attempt.
pub type Lifetime = Int where 1 <= it <= 1 << 40

// Returns the time that's this many bits from now. One that's past the clock's end never comes.
pub fn time_after(now: Time, bits: Size) -> Time { now.checked_add(bits) else end_of_time }
