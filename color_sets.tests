import ./samples { gray, is_near, rgb, table_of }

test "a grid's colors are a table's grid points, in order" {
  size = each(2, 3, 6)
  grid = ColorSet.grid(size)
  expect List.filled_by(grid.count(), i => grid.color(i)) == table_of(size, color => color).colors()
}

test "the finest grid and the grays end at white" {
  set = each(ColorSet.grid(511), ColorSet.grays)
  expect set.color(0) == gray(0.0)
  expect set.color(set.count() - 1) == rgb(1.0, 1.0, 1.0)
}

test "the scattered colors reach every cell of a 33-point table" {
  var is_reached = List.filled(32 * 32 * 32, false)
  for i in 0..ColorSet.scattered.count() {
    color = ColorSet.scattered.color(i)
    is_reached[Int(color.r * 32.0) + 32 * Int(color.g * 32.0) + 1024 * Int(color.b * 32.0)] = true
  }

  expect not is_reached.has(false)
}

test "the scattered colors follow the R3 sequence, and no two share a level of any channel" {
  // The sequence steps by the inverse powers of the root of x^4 = x + 1.
  root = 1.2207440846057596
  step = ColorSet.scattered.color(1)
  expect is_near(step, rgb(F32(root.powi(-1)), F32(root.powi(-2)), F32(root.powi(-3))), 2e-7)

  colors = List.filled_by(ColorSet.scattered.count(), i => ColorSet.scattered.color(i))
  expect Set.of(colors.map(color => color.r.bits())).size == 262_144
  expect Set.of(colors.map(color => color.g.bits())).size == 262_144
  expect Set.of(colors.map(color => color.b.bits())).size == 262_144
}

test "the finer grid has each of a table's grid points, and the middle between each two" {
  for size in 2..=256 {
    (own, finer) = (ColorSet.grid(size), ColorSet.grid(2 * size - 1))
    for i in 0..size { expect finer.color(2 * i) == own.color(i) }
    for i in 1..size {
      expect is_near(
        finer.color(2 * i - 1),
        rgb(F32((F64(i) - 0.5) / F64(size - 1)), 0.0, 0.0),
        1e-7,
      )
    }
  }
}
