// Probabilities in fixed point.

pub const one = 1_000_000

pub type Millionths = Int where 0 <= it <= one

// `value` is `part` out of `whole` to the nearest millionth, where a half rounds up.
pub spec fn is_nearest(value: Int, part: Int, whole: Int) -> Bool {
  (2 * value - 1) * whole <= 2_000_000 * part < (2 * value + 1) * whole
}

pub fn rate(part: Int, whole: Int) -> Millionths {
  require 0 <= part <= whole, whole >= 1
  claim is_nearest(result, part, whole)

  mean(part * one, whole)
}

// The mean of `count` probabilities that add up to `total`, rounded in the same way.
pub fn mean(total: Int, count: Int) -> Millionths {
  require count >= 1, 0 <= total <= count * one
  claim (2 * result - 1) * count <= 2 * total < (2 * result + 1) * count

  (2 * total + count) / (2 * count)
}

expect rate(0, 7) == 0 and rate(7, 7) == 1_000_000
expect rate(1, 3) == 333_333 and rate(2, 3) == 666_667
expect rate(1, 2_000_000) == 1 and rate(1, 2_000_001) == 0
