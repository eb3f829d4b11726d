// The shape of a vector. A *block* holds the same fields of this many sensors, one in each lane.

// Eight F64s fill one AVX-512 vector, or two of AVX2's.
pub const lanes = 8

pub type Lane = Int where 0 <= it < lanes

// 1 if a lane has a reading or a temperature, and 0 if not. Flags that are as wide as the values
// stay in one mask, with no shuffling.
pub type Flag = Int where 0 <= it <= 1
