test "the difference is that of the channel that differs most, in range or not" {
  middle = Rgb { r: 0.5, g: 0.5, b: 0.5 }
  expect difference(middle, middle) == 0.0
  expect difference(middle, Rgb { r: 0.0, g: 0.25, b: 0.75 }) == 0.5
  expect difference(middle, Rgb { r: 0.0, g: 3.0, b: 0.5 }) == 2.5
  expect difference(middle, Rgb { r: 0.5, g: 0.5, b: -1.0 }) == 1.5
}
