import random
import ./color_sets { ColorSet }
import ./colors { Rgb, difference }
import ./interpolation { map_color }
import ./models { model_color }
import ./samples { bump, curve_table, gray, identity, is_near, random_color, random_neutral_table }
import ./samples { rgb, table_of }

// A table of n points misses x * x by 1 / (2n - 2)^2, in the middle of each cell.
fn red_squared() -> Table {
  table_of(17, color => rgb(color.r * color.r, color.g, color.b))
}

test "the smallest size that's good enough is chosen" {
  (tolerance, size) = each((0.25, 2), (0.2499, 3), (0.0625, 3), (0.0624, 5), (0.004, 9), (0.0, 17))
  baked = bake([red_squared()], [17, 3, 9, 2, 5, 3], tolerance)
  expect baked.lut.side() == size
  expect baked.worst.difference <= tolerance
}

test "a size that isn't allowed isn't used, however good" {
  expect bake([identity()], [9, 6], 1e-6).lut.side() == 6
}

test "a small size is found even if larger ones fail" {
  // Only an odd size has a grid point on the corner at one half.
  peaked = table_of(3, color => gray(if color.g == 0.5 { 1.0 } else { 0.0 }))
  expect bake([peaked], [2, 3, 4, 6, 8], 0.001).lut.side() == 3
  expect bake([peaked], [2, 4, 6, 8], 0.001) fails Miss { size: 8, .. }
}

// Turns a PQ signal into nits, from 0 to 10,000.
fn nits(signal: F32) -> F32 {
  power = F64(signal).pow(1.0 / 78.84375)
  F32(10_000.0 * (max(power - 0.8359375, 0.0) / (18.8515625 - 18.6875 * power)).pow(6.277394636))
}

test "a table is good enough at its own size, even if a float can't hold its grid points" {
  hdr = table_of(32, color => rgb(nits(color.r), nits(color.g), nits(color.b)))
  baked = bake([hdr], [17, 32], each(1.0 / 1023.0, 0.0))
  expect baked.worst.difference == 0.0
  expect baked.lut.colors() == hdr.colors()
}

test "when no size is good enough, the worst color is reported" {
  // This dent is wider than the deeper one, so a search that gave up early would report it.
  dented = table_of(9, color => {
    gray(
      if color == rgb(0.875, 0.125, 0.625) { 0.75 } else if color.g == 0.75 { 0.25 } else { 0.0 }
    )
  })

  _ = bake([dented], [3, 2], 0.01) catch failure {
    Miss(miss) = failure else panic("{failure}")
    expect miss.size == 3
    expect (miss.worst.from_stack, miss.worst.from_table) == (gray(0.75), gray(0.0))
    expect miss.message()
      == "no allowed size is good enough: at size 3, the color (0.875, 0.125, 0.625) is off by 0.75"

    return
  }

  panic("it was baked")
}

// Returns how size 2 misses a table that's `base` at each end of red, and `peak` in the middle.
fn miss_of_peak(base: F32, peak: F32, tolerance: F64) -> Miss {
  peaked = table_of(3, color => gray(if color.r == 0.5 { peak } else { base }))
  _ = bake([peaked], [2], tolerance) catch Miss(miss) { return miss }
  panic("it was baked")
}

test "a miss isn't said to be off by just the tolerance, or by infinity" {
  expect miss_of_peak(0.0, 0.1, 0.1).message().ends_with(" is off by 0.10000000149011612")
  expect miss_of_peak(-3e38, 3e38, 0.1).message().ends_with(" is off by 6.0000000109955115e+38")
}

test "the numbers in a miss's message read back as exactly those of the miss" (miss: Miss) {
  message = miss.message()
  (color, off_by) = (miss.worst.color, miss.worst.difference)
  if not color.is_finite() or not off_by.is_finite() { return }  // No bake reports such a miss.

  [size, r, g, b, shown] = message.split_in(ascii_set(" (),"))
      .filter(word => word.to_float() is not none)
    else panic("{message}")
  expect size.to_int() == miss.size
  expect (r.to_f32(), g.to_f32(), b.to_f32()) == (color.r, color.g, color.b)
  expect shown.to_float() == off_by
}

test "bad arguments are refused" {
  stack = [red_squared()]
  expect bake([], [2], 1.0) fails :empty_stack
  expect bake(stack, [], 1.0) fails :no_sizes
  for size in [Int.min_value(), 0, 1, 257, Int.max_value()] {
    expect bake(stack, [2, size, 3], 1.0) fails Refusal.bad_size(size)
  }

  for tolerance in [-1e-9, F64.nan(), -F64.infinity()] {
    expect bake(stack, [2], tolerance) fails :bad_tolerance(_)
  }
}

test "a bake with several bad arguments is refused for the first" {
  expect bake([], [], -1.0) fails :empty_stack
  expect bake([bump()], [], -1.0) fails :bad_tolerance(_)
  expect bake([bump()], [300, 1], 0.0) fails :bad_size(300)
}

test "the largest entries don't overflow the difference" {
  wild = table_of(3, color => gray(if color.r == 0.5 { F32.max_value() } else { -F32.max_value() }))
  expect bake([wild], [2], 1e38) fails Miss { .. }
  expect bake([wild], [2], F64.infinity()).worst.difference == 2.0 * F64(F32.max_value())
}

test "a baked table keeps the look on other colors, and its grays stay gray" {
  var rng = random.new(each(1, 2, 3))
  (camera, look) = (red_squared(), random_neutral_table(3, edit rng))
  baked = bake([camera, look], [2, 3, 5, 9, 17], 0.15)
  neutral = bake([look, look], [4], F64.infinity())
  for _ in 0..2000 {
    color = random_color(edit rng)
    expect is_near(
      model_color(baked.lut, color),
      model_color(look, model_color(camera, color)),
      0.15,
    )
    out = map_color(neutral.lut, gray(color.r))
    expect out.r == out.g == out.b
  }

  at = baked.worst.color
  stack_color = map_color(look, map_color(camera, at))
  expect baked.worst.difference == difference(stack_color, map_color(baked.lut, at))
}

// Returns a stack that gives white for `target`, and black for any color that's over 0.0001 from
// it.
fn needle_at(target: Rgb) -> List<Table> {
  zoom = table_of(2, color => {
    rgb(zoomed(color.r, target.r), zoomed(color.g, target.g), zoomed(color.b, target.b))
  })

  [zoom, table_of(3, color => gray(if color == gray(0.5) { 1.0 } else { 0.0 }))]
}

fn zoomed(channel: F32, center: F32) -> F32 { 0.5 + 8192.0 * (channel - center) }

test "an error on just one checked color is found, whichever kind it is" {
  target = each(
    gray(F32(1) / 4095.0),
    gray(F32(4094) / 4095.0),
    ColorSet.scattered.color(1),
    ColorSet.scattered.color(262_143),
    rgb(F32(1) / 6.0, F32(2) / 6.0, F32(4) / 6.0),  // The middle of an edge of the baked table,
    rgb(F32(1) / 6.0, F32(2) / 6.0, F32(5) / 6.0),  // of a face,
    rgb(F32(1) / 6.0, F32(5) / 6.0, F32(5) / 6.0),  // and of a cell.
    rgb(F32(1) / 7.0, F32(3) / 7.0, F32(6) / 7.0),  // A grid point of the stack's last table.
  )

  stack = needle_at(target) + [table_of(8, color => color)]
  worst = bake(stack, [4], F64.infinity()).worst
  expect worst.color == target
  expect worst.difference > 0.99
}

// This is the example in README.md of where the check stops. If a bake learns to find this entry,
// change the README with the test.
test "a later table's entry is missed if no checked color is sent near it" {
  contrast = table_of(33, color => rgb(doubled(color.r), doubled(color.g), doubled(color.b)))
  stray = rgb(21.0 / 64.0, 33.0 / 64.0, 41.0 / 64.0)
  look =
    table_of(65, color => if color == stray { rgb(color.r + 0.1, color.g, color.b) } else { color })
  baked = bake([contrast, look], [17, 33, 65], 1.0 / 1023.0)
  expect baked.lut.side() == 17
  expect baked.worst.difference == 0.0

  missed = rgb(0.4140625, 0.5078125, 0.5703125)
  off_by = difference(map_color(look, map_color(contrast, missed)), map_color(baked.lut, missed))
  expect (off_by - 0.1).abs() < 1e-7

  // The same entry is found when its table comes first.
  expect bake([look, contrast], [17], 1.0 / 1023.0) fails Miss { .. }
}

fn doubled(channel: F32) -> F32 { (0.5 + 2.0 * (channel - 0.5)).clamp(0.0, 1.0) }

// README.md gives this limit, so change it with the test.
test "a value over 1 is clipped between tables, and the bake doesn't report it" {
  brighter = curve_table(2, x => x * 4.0)
  darker = curve_table(2, x => x / 4.0)
  baked = bake([brighter, darker], [2, 5], 0.0)
  expect (baked.lut.side(), baked.worst.difference) == (5, 0.0)
  expect map_color(baked.lut, gray(1.0)) == gray(0.25)
  expect map_color(baked.lut, gray(0.125)) == gray(0.125)
}

// README.md gives this limit, so change it with the test.
test "the tolerance is loose in the shadows if a stack ends in linear light" {
  linear = curve_table(65, x => F32(F64(x).pow(2.4)))
  baked = bake([linear], [17, 33, 65], 2.0 / 1023.0)
  expect baked.lut.side() == 17
  expect is_near(map_color(baked.lut, gray(1.0 / 64.0)), gray(0.000322), 5e-7)
  expect is_near(map_color(linear, gray(1.0 / 64.0)), gray(0.000046), 5e-7)
}

// README.md gives this limit, for the demo's first stack, so change it with the test.
test "even a smooth stack can go a little over the tolerance on a color that isn't checked" {
  camera = curve_table(33, x => x * x * (3.0 - 2.0 * x))
  film = table_of(17, color => {
    level = 0.25 * color.r + 0.625 * color.g + 0.125 * color.b
    muted = [color.r, color.g, color.b].map(x => level + (x - level) * (0.9 - 0.4 * level))
    rgb(muted[0], muted[1], muted[2])
  })

  screen = curve_table(33, x => F32(F64(x).pow(2.4 / 2.2)))
  baked = bake([camera, film, screen], [9, 17, 33, 65], 0.46 / 1023.0)
  expect baked.lut.side() == 33

  green = rgb(19.0 / 255.0, 83.0 / 255.0, 11.0 / 255.0)
  wanted = map_color(screen, map_color(film, map_color(camera, green)))
  expect (difference(wanted, map_color(baked.lut, green)) * 1023.0 - 0.467).abs() < 0.0005
}
