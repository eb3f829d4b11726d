import random { Rng }

// Returns a float from 1 to 2. Half end in a run of ones or zeros, where rounding is hardest.
fn any_significand(edit rng: Rng) -> F64 {
  run = (u64(1) << rng.below(53)) - 1
  bits = rng.next() >> 12
  F64.from_bits(F64(1).bits() | [bits, bits, bits | run, bits & ~run][rng.below(4)])
}

test "a quotient has the bits of a division" (seed: u32) {
  var rng = random.new(seed)
  for _ in 0..200 {
    y = any_significand(edit rng).ldexp(rng.between(-160, 160))
    quotient = any_significand(edit rng).ldexp(rng.between(-660, 660))
    for x in [quotient * y, -quotient * y, any_significand(edit rng), 0.0] {
      expect Divisor(y).divide(x).0.bits() == (x / y).bits()
    }
  }
}

// If y is odd, there's an odd m with m * y = 1 or -1 modulo 2^54. Then m / 2 is halfway between two
// floats, and some x / y misses it by as little as any quotient can.
test "a quotient that's all but halfway between two floats is rounded properly" (seed: u32) {
  var rng = random.new(seed)
  for _ in 0..200 {
    y = rng.next() >> 11 | 1 << 52 | 1
    var inverse = y
    for _ in 0..5 { inverse = inverse *% (2 -% y *% inverse) }
    for m in [inverse % (1 << 54), (0 -% inverse) % (1 << 54)] {
      x = F64(Int((i128(m) * i128(y) + 1) / (1 << 54)))
      expect Divisor(F64(y)).divide(x) == (x / F64(y), true)
    }
  }
}

test "a quotient that's sure is right, for numbers of every size" (seed: u32) {
  var rng = random.new(seed)
  for _ in 0..200 {
    divisors = [1e-50, 1e50, any_significand(edit rng).ldexp(rng.between(-166, 165))]
    for y in divisors {
      expect is_quotient_right(F64.from_bits(rng.next()), y)
      expect is_quotient_right(any_significand(edit rng).ldexp(rng.between(-1074, 1023)), y)
      for edge in [smallest, -smallest, largest, -largest] {
        expect is_quotient_right(edge * y * any_significand(edit rng) / 1.5, y)
      }
    }
  }
}

test "a quotient is sure just if its size is within the limits" {
  for x in [smallest, -smallest, 1.0, largest, -largest] { expect Divisor(1.0).divide(x).1 }
  beyond = [smallest.nextafter(0.0), largest.nextafter(F64.infinity())]
  for x in beyond[..] + [0.0, -0.0, 5e-324, F64.infinity(), F64.nan()] {
    expect not Divisor(1.0).divide(x).1
  }
}

fn square_root(x: F64) -> (F64, Bool) {
  (rough, slope) = rough_root(x)
  exact_root(x, rough, slope)
}

test "a root that's sure has the bits of sqrt" (seed: u32) {
  var rng = random.new(seed)
  for _ in 0..200 {
    expect is_root_right(F64.from_bits(rng.next()))
    expect is_root_right(any_significand(edit rng).ldexp(rng.between(-1074, 1023)))

    // The root of this is close to halfway between two floats.
    root = any_significand(edit rng)
    expect is_root_right(root * root.nextafter(2.0))
  }
}

// An odd m of 54 bits is halfway between two floats. If its square is just a small k away from a
// multiple of 2^54, that multiple's root misses m by as little as any root can.
test "a root that's all but halfway between two floats is right if it's sure" {
  for k in -3999..4000 by 8 {
    var root = u64(1)
    for bit in 3..57 {
      if ((root *% root -% u64.wrap(k)) >> bit) & 1 == 1 { root += u64(1) << (bit - 1) }
    }

    for low_bits in [root, 0 -% root] {
      m = i128((low_bits % (1 << 53)) | (1 << 53))
      expect is_root_right(F64(Int((m * m - k) / (1 << 54))))
    }
  }
}

test "the roots next to powers of two, and of odd values, are right if they're sure" {
  for x in [0.0, -0.0, -1.0, F64.nan(), F64.infinity(), F64.max_value()] { expect is_root_right(x) }
  for exponent in -1074..=1023 {
    x = F64(1).ldexp(exponent)
    for near in [x.nextafter(0.0), x, x.nextafter(F64.infinity())] { expect is_root_right(near) }
  }
}

// The error is the same for x and 4 * x.
test "the slope is always a little too steep" {
  for i in 0..=30_000 {
    x = (1.0 + F64(i) / 10_000.0) * [smallest, 1.0, F64.max_value() / 4.0][i % 3]
    expect 5e-11 < 2.0 * rough_root(x).1 * x.sqrt() - 1.0 < 2e-10
  }
}

test "nearly every root is sure" {
  var rng = random.new(1)
  expect List.filled_by(50_000, _ => 1.0 + 3.0 * rng.float()).count(x => not square_root(x).1) < 20
}
