// Exact sums of a few means. With floats, two hours that tie could differ in their last bit.

// The number whole + part / parts. One numerator for all of it might not fit in an i128.
pub data Fraction { whole: i128 = 0, part: i128 = 0, parts: i128 = 1 }
  where 0 <= whole and 0 <= part < parts

pub fn Fraction.plus(self, numerator: i128, denominator: i128) -> Fraction {
  parts = @parts * denominator
  part = @part * denominator + numerator % denominator * @parts
  Fraction { whole: @whole + numerator / denominator + part / parts, part: part % parts, parts }
}

// This is Euclid's algorithm, since multiplying by the other's denominator could overflow.
pub fn Fraction.exceeds(self, other: Fraction) -> Bool {
  var left = self, right = other
  while left.whole == right.whole and left.part > 0 and right.part > 0 {
    // The greater remainder has the smaller reciprocal.
    (left, right) = (right.reciprocal_of_part(), left.reciprocal_of_part())
  }

  if left.whole == right.whole { left.part > right.part } else { left.whole > right.whole }
}

fn Fraction.reciprocal_of_part(self) -> Fraction {
  Fraction { whole: @parts / @part, part: @parts % @part, parts: @part }
}
