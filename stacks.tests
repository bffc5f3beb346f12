import random
import ./interpolation { map_color }
import ./models { model_color }
import ./samples { SmallSize, gray, is_near, random_neutral_table, random_table, rgb, table_of }

test "the tables apply in order, and each clamps what it's given" {
  brighter = table_of(2, color => rgb(color.r * 2.0, color.g * 2.0, color.b * 2.0))
  darker = table_of(2, color => rgb(color.r / 2.0, color.g / 2.0, color.b / 2.0))
  expect flatten([darker, brighter], 2).colors()[7] == gray(1.0)
  expect flatten([brighter, darker], 2).colors()[7] == gray(0.5)
  expect flatten([brighter], 2).colors()[7] == gray(2.0)
}

test "each entry is the stack's color at its grid point" (size: SmallSize, seed: Int) {
  var rng = random.new(seed)
  (camera, look) = (random_table(3, edit rng), random_table(4, edit rng))
  wanted = table_of(size, color => model_color(look, model_color(camera, color)))
  flat = flatten([camera, look], size)
  expect flat.side() == size
  for i, entry in flat.colors() {
    expect is_near(entry, tables.color_of(wanted.entries[i]), 1e-6)
  }
}

test "on the first table's own grid, its entries go on unchanged" (size: SmallSize, seed: Int) {
  var rng = random.new(seed)
  (camera, look) = (random_table(size, edit rng), random_table(3, edit rng))
  expect flatten([camera], size).colors() == camera.colors()
  expect flatten([camera, look], size).colors()
    == camera.colors().map(entry => map_color(look, entry))
}

test "grays stay gray through a flattened neutral stack" (size: SmallSize, seed: Int) {
  var rng = random.new(seed)
  flat = flatten([random_neutral_table(3, edit rng), random_neutral_table(6, edit rng)], size)
  for _ in 0..50 {
    out = map_color(flat, gray(F32(rng.float())))
    expect out.r == out.g == out.b
  }
}
