type Small = Int where 0 <= it <= 12

test "sums compare as they do over a common denominator" (tops: [Small; 4], bottoms: [Small; 4]) {
  left = Fraction {}.plus(tops[0], bottoms[0] + 1).plus(tops[1], bottoms[1] + 1)
  right = Fraction {}.plus(tops[2], bottoms[2] + 1).plus(tops[3], bottoms[3] + 1)

  common = 360_360  // Every number up to 13 divides it.
  scaled = List.filled_by(4, at => tops[at] * common / (bottoms[at] + 1))
  expect left.exceeds(right) == (scaled[0] + scaled[1] > scaled[2] + scaled[3])
}

test "a difference that's too small for a float still counts" {
  many = 1 << 29
  ends = Fraction {}.plus(1, many - 1).plus(1, many + 1).plus(1 << 80, many).plus(0, many)
  middle = Fraction {}.plus(1, many).plus(1, many).plus(1 << 80, many).plus(0, many)
  expect ends.exceeds(middle) and not middle.exceeds(ends) and not ends.exceeds(ends)
}
