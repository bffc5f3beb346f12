fn zeros(count: Size) -> List<F32> { List.filled(count, F32(0)) }

test "a sound table keeps its numbers, in order" {
  lut = Table.new(2, List.filled_by(24, i => F32(i) - 4.0))
  expect lut.side() == 2
  expect lut.colors().size == 8
  expect lut.colors()[0] == Rgb { r: -4.0, g: -3.0, b: -2.0 }
  expect lut.colors()[7] == Rgb { r: 17.0, g: 18.0, b: 19.0 }
}

test "a size outside the range is refused" {
  size = each(Int.min_value(), -2, 0, 1, 257, 1 << 22, Int.max_value())
  expect Table.new(size, zeros(3)) fails Damage.bad_size(size)
}

test "a table that's cut short or too long is refused" {
  found = each(0, 27, 78, 80, 82, 84)
  expect Table.new(3, zeros(found)) fails Damage.wrong_count(WrongCount { expected: 81, found })
}

test "a number that isn't finite is refused, wherever it is" {
  (red, green, blue) = (each(0..3), each(0..3), each(0..3))
  position = 27 * blue + 9 * green + 3 * red + each(0..3)
  var numbers = zeros(81)
  numbers[position] = each(F32.nan(), F32.infinity(), -F32.infinity())
  expect Table.new(3, numbers) fails Damage.not_finite(BadNumber { position, red, green, blue })
}

test "a table with several faults is refused for the first" {
  var numbers = zeros(24)
  (numbers[4], numbers[22]) = (F32.infinity(), F32.nan())
  expect Table.new(1, numbers) fails :bad_size(1)
  expect Table.new(3, numbers) fails :wrong_count(_)
  expect Table.new(2, numbers) fails :not_finite(BadNumber { position: 4, .. })
}

test Damage.message {
  :bad_size(1)                                         => "a table has 2 to 256 points on a side, not 1"
  :wrong_count(WrongCount { expected: 24, found: 21 }) =>
    "the table should have 24 numbers, but has 21"
  :not_finite(BadNumber { position: 15, red: 1, green: 0, blue: 1 }) =>
    "the entry at grid point (1, 0, 1) isn't finite"
}
