import ./samples { gray, rgb, table_of }

test "a grid's colors are a table's grid points, in order" {
  size = each(2, 3, 6)
  grid = ColorSet.grid(size)
  expect List.filled_by(grid.count(), i => grid.color(i)) == table_of(size, color => color).colors()
}

test "the finest grid and the grays end at white" {
  set = each(ColorSet.grid(511), ColorSet.grays)
  expect set.color(0) == gray(0.0)
  expect set.color(set.count() - 1) == rgb(1.0, 1.0, 1.0)
}

test "the scattered colors reach every cell of a 33-point table" {
  var is_reached = List.filled(32 * 32 * 32, false)
  for i in 0..ColorSet.scattered.count() {
    color = ColorSet.scattered.color(i)
    is_reached[Int(color.r * 32.0) + 32 * Int(color.g * 32.0) + 1024 * Int(color.b * 32.0)] = true
  }

  expect not is_reached.has(false)
}
