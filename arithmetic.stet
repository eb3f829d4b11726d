// Square roots and quotients from fused multiply-adds, with the very bits of `sqrt` and `/`.
//
// A processor has one slow divider for both of those, and its multipliers stand idle meanwhile.
// Each function here says when its answer can't be trusted.

// Between these, nothing below overflows or loses bits to underflow.
const smallest = 1e-200
const largest = 1e200

pub type Moderate = F64 where 1e-50 <= it <= 1e50

// A number to divide by, with its reciprocal to twice the usual precision.
pub type Divisor { pub readonly value: Moderate, high: F64, low: F64 }

pub fn Divisor.new(value: Moderate) -> Divisor {
  high = 1.0 / value
  Divisor { value, high, low: high.mul_add(-value, 1.0) / value }
}

// Returns a quotient, and whether it's sure to be `x / value`.
//
// The guess is one of the two floats around the true quotient, so its remainder is exact, and by
// Markstein's theorem, one correction then rounds it properly.
pub inline fn Divisor.divide(self, x: F64) -> (F64, Bool) {
  guess = x.mul_add(@high, x * @low)
  quotient = guess.mul_add(-@value, x).mul_add(@high, guess)
  (quotient, (quotient.abs() >= smallest) & (quotient.abs() <= largest))
}

// Takes what `rough_root(x)` returned. Returns a root, and whether it's sure to be `x.sqrt()`,
// which about one in 10,000 isn't.
pub inline fn exact_root(x: F64, rough: F64, slope: F64) -> (F64, Bool) {
  root = correct(rough, slope, x)

  // With too steep a slope, a correction overshoots the true root. If even that rounds back to
  // where it started, so does the true root.
  (root, (correct(root, slope, x) == root) & (x >= smallest))
}

// Returns the root and half its reciprocal, both too high by 5e-11 to 2e-10 of themselves.
pub inline fn rough_root(x: F64) -> (F64, F64) {
  // Halving the exponent gives the reciprocal root to within 3.5%. Only a negative x wraps.
  guess = F64.from_bits(0x5fe6_eb50_c7b5_37a9 -% (x.bits() >> 1))

  // Three rounds of Newton's method would fall up to 4e-11 short, so the last one aims high.
  var root = x * guess, slope = 0.5 * guess
  (root, slope) = refine(root, slope, 0.5)
  (root, slope) = refine(root, slope, 0.5)
  refine(root, slope, 0.5 + 1e-10)
}

inline fn refine(root: F64, slope: F64, aim: F64) -> (F64, F64) {
  error = root.mul_add(-slope, aim)
  (root.mul_add(error, root), slope.mul_add(error, slope))
}

inline fn correct(root: F64, slope: F64, x: F64) -> F64 {
  root.mul_add(-root, x).mul_add(slope, root)
}

// These two always return true. That's beyond the prover, so the claims on estimates suppose it.
pub fn is_quotient_right(x: F64, value: Moderate) -> Bool {
  tested claim result

  (quotient, is_sure) = Divisor(value).divide(x)
  not is_sure or quotient.bits() == (x / value).bits()
}

pub fn is_root_right(x: F64) -> Bool {
  tested claim result

  (rough, slope) = rough_root(x)
  (root, is_sure) = exact_root(x, rough, slope)
  not is_sure or root.bits() == x.sqrt().bits()
}
