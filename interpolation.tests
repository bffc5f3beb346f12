import random
import ./models { model_color }
import ./samples { SmallSize, gray, is_near, random_color, random_neutral_table, random_table, rgb }
import ./samples { table_of }

test "it's tetrahedral, and not trilinear" {
  // Only white is lit, so its weight shows: the least channel, and not the product of all three.
  lut = table_of(2, color => gray(color.r * color.g * color.b))
  expect map_color(lut, rgb(0.75, 0.5, 0.25)) == gray(0.25)

  // Red is a corner only of the two tetrahedra in which red is the largest channel.
  red_only = table_of(2, color => gray(if color == rgb(1.0, 0.0, 0.0) { 1.0 } else { 0.0 }))
  expect map_color(red_only, rgb(0.75, 0.125, 0.25)) == gray(0.5)
  expect map_color(red_only, rgb(0.5, 0.75, 0.25)) == gray(0.0)
}

test "it agrees with the model" (size: SmallSize, seed: Int, any_color: Rgb) {
  var rng = random.new(seed)
  lut = random_table(size, edit rng)
  for color in List.filled_by(50, _ => random_color(edit rng)) + [any_color] {
    expect is_near(map_color(lut, color), model_color(lut, color), 2e-7)
  }
}

test "it agrees with the model on grid points, on faces and at ties" (seed: Int) {
  var rng = random.new(seed)
  lut = random_table(3, edit rng)
  for entry in table_of(9, color => color).colors() {
    expect is_near(map_color(lut, entry), model_color(lut, entry), 2e-7)
  }
}

test "it agrees with the model at the sizes that colorists use" {
  size = each(17, 32, 33, 64, 65)
  var rng = random.new(size)
  lut = random_table(size, edit rng)

  // Each channel visits every grid point and the middle of every cell, and ties with another there.
  levels = List.filled_by(2 * size - 1, i => F32(i) / F32(2 * size - 2))
  var colors = List.filled_by(2000, _ => random_color(edit rng))
  for level in levels {
    other = F32(rng.float())
    colors.extend([rgb(level, level, other), rgb(level, other, level), rgb(other, level, level)])
  }

  var mapped = copy colors
  map_colors(lut, edit mapped)
  for i, color in colors {
    expect is_near(map_color(lut, color), model_color(lut, color), 2e-7)
    expect mapped[i] == map_color(lut, color)
  }
}

// This needs no table, so it can afford to try every size.
test "a color is the weighted average of its tetrahedron's corners" (seed: Int) {
  var rng = random.new(seed)
  for size in 2..=256 {
    color = rgb(F32(rng.float()), F32(rng.float()), F32(rng.float()))
    around = tetrahedron_around(color, size)
    var average = [0.0; 3]
    for k, corner in around.corners {
      for axis, point in [corner % size, corner / size % size, corner / size / size] {
        average[axis] += around.weights[k] * F64(point) / F64(size - 1)
      }
    }

    expect is_near(rgb(F32(average[0]), F32(average[1]), F32(average[2])), color, 1e-12)
  }
}

test "a channel that's out of range is clamped, and a NaN counts as 0" {
  lut = table_of(5, color => color)
  expect map_color(lut, rgb(-0.5, 0.3, 7.0)) == rgb(0.0, 0.3, 1.0)
  expect map_color(lut, rgb(F32.infinity(), F32.nan(), -F32.infinity())) == rgb(1.0, 0.0, 0.0)
}

test "a flat table gives exactly its color, however large" (color: Rgb) {
  for level in [F32(1.0), 0.1, -3.0, F32.max_value(), -F32.max_value()] {
    expect map_color(table_of(4, _ => gray(level)), color) == gray(level)
  }
}

test "an identity table shifts no color" (seed: Int) {
  var rng = random.new(seed)
  for size in [2, 4, 7, 12] {
    lut = table_of(size, color => color)
    claim is_identity(lut)
    color = rgb(F32(rng.float()), F32(rng.float()), F32(rng.float()))
    expect is_near(map_color(lut, color), color, 2e-7)
  }
}

test "a grid point gets exactly its entry" (seed: Int) {
  var rng = random.new(seed)

  // An F32 holds the grid points of these sizes exactly.
  for size in [2, 3, 5, 9] {
    lut = random_table(size, edit rng)
    expect table_of(size, color => map_color(lut, color)).colors() == lut.colors()
  }
}

test "no channel overshoots the entries" (a: F32, b: F32, seed: Int) {
  if not a.is_finite() or not b.is_finite() { return }
  var rng = random.new(seed)
  lut = table_of(3, _ => gray(if rng.below(2) == 0 { a } else { b }))
  for _ in 0..100 {
    expect min(a, b) <= map_color(lut, random_color(edit rng)).r <= max(a, b)
  }
}

test "grays stay gray through a neutral table" (size: SmallSize, seed: Int, any_level: F32) {
  var rng = random.new(seed)
  lut = random_neutral_table(size, edit rng)
  for level in List.filled_by(50, _ => F32(rng.float())) + [any_level] {
    out = map_color(lut, gray(level))
    expect out.r == out.g == out.b
  }
}
