// Exact sums of a few means. With floats, two hours that tie could differ in their last bit.

// The number whole + part / parts. One numerator for all of it might not fit in an i128.
pub data Fraction { whole: i128 = 0, part: i128 = 0, parts: i128 = 1 }
  where 0 <= whole and 0 <= part < parts

// The numerator over `parts`.
pub spec fn Fraction.top(self) -> Int { @whole * @parts + @part }

pub spec fn Fraction.is_over(self, other: Fraction) -> Bool {
  @top() * other.parts > other.top() * @parts
}

pub fn Fraction.plus(self, numerator: i128, denominator: i128) -> Fraction {
  proved require @whole <= 1 << 120 and @parts <= 1 << 90
  proved require 0 <= numerator <= 1 << 120 and 1 <= denominator <= 1 << 30
  claim result.top() == @top() * denominator + numerator * @parts
  claim result.parts == @parts * denominator and result.whole <= @whole + numerator + 1

  parts = @parts * denominator
  part = @part * denominator + numerator % denominator * @parts
  Fraction { whole: @whole + numerator / denominator + part / parts, part: part % parts, parts }
}

// This is Euclid's algorithm, since multiplying by the other's denominator could overflow.
pub fn Fraction.exceeds(self, other: Fraction) -> Bool {
  claim terminates
  claim result == @is_over(other)

  var left = self, right = other
  while left.whole == right.whole and left.part > 0 and right.part > 0 {
    decreases left.parts + right.parts
    invariant left.is_over(right) == @is_over(other)

    // The greater remainder has the smaller reciprocal.
    (left, right) = (right.reciprocal_of_part(), left.reciprocal_of_part())
  }

  if left.whole == right.whole { left.part > right.part } else { left.whole > right.whole }
}

fn Fraction.reciprocal_of_part(self) -> Fraction {
  proved require @part > 0
  claim result.top() == @parts and result.parts == @part

  Fraction { whole: @parts / @part, part: @parts % @part, parts: @part }
}
