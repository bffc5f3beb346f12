import random
import ./interpolation { map_color }
import ./samples { SmallSize, identity, negative, random_color, random_pixels, random_table, rgb }
import ./samples { squared }

test "each pixel gets its own color, and keeps its alpha" (size: SmallSize, seed: Int, odd: Rgb) {
  var rng = random.new(seed)
  lut = random_table(size, edit rng)
  for layout in [Layout.rgb, Layout.rgba] {
    for count in [0, 1, 7, 8, 9, batch_size, 2 * batch_size + 19] {
      var numbers = List<F32>(), wanted = List<F32>()
      for i in 0..count {
        color = if i % 5 == 3 { odd } else { random_color(edit rng) }
        out = map_color(lut, color)
        numbers.extend([color.r, color.g, color.b])
        wanted.extend([out.r, out.g, out.b])
        if layout is :rgba {
          numbers.push(F32(i))
          wanted.push(F32(i))
        }
      }

      apply(lut, edit numbers, layout)
      expect numbers == wanted
    }
  }
}

fn after(lut: Table, layout: Layout, given: [F32]) -> List<F32> {
  var numbers = copy given
  apply(lut, edit numbers, layout) catch _ { panic("it's cut short") }
  numbers
}

test "a premultiplied color is divided by its alpha, mapped and multiplied again" {
  expect after(squared(), :premultiplied, [0.375, 0.5, 0.25, 0.5]) == [0.3125, 0.5, 0.125, 0.5]
  expect after(squared(), :rgba, [0.375, 0.5, 0.25, 0.5]) == [0.1875, 0.25, 0.125, 0.5]
  for layout in [Layout.rgba, Layout.premultiplied] {
    expect after(squared(), layout, [0.375, 0.5, 0.25, 1.0]) == [0.1875, 0.25, 0.125, 1.0]
  }
}

test "a clear pixel is black, and a faint one isn't" {
  expect after(negative(), :premultiplied, [0.0, 0.0, 0.0, 0.0]) == [0.0, 0.0, 0.0, 0.0]
  expect after(negative(), :premultiplied, [0.5, 0.25, 0.0, 0.0]) == [0.0, 0.0, 0.0, 0.0]
  expect after(negative(), :premultiplied, [0.5, 0.25, 0.0, -0.125]) == [0.0, 0.0, 0.0, -0.125]
  expect after(negative(), :premultiplied, [0.0, 0.0, 0.0, 0.25]) == [0.25, 0.25, 0.25, 0.25]
}

test "the divided color is clamped, and an alpha over 1 isn't" {
  expect after(negative(), :premultiplied, [0.75, -1.0, 0.125, 0.5]) == [0.0, 0.5, 0.375, 0.5]
  expect after(negative(), :premultiplied, [1.25, 0.625, 0.0, 1.25]) == [0.0, 0.625, 1.25, 1.25]
}

// README.md gives this limit, so change it with the test.
test "even an identity clips a color that's above its alpha" {
  expect after(identity(), :premultiplied, [0.5, 0.25, 0.0, 0.125]) == [0.125, 0.125, 0.0, 0.125]
}

// What the tool did for itself, except where that gave a NaN or an infinity.
fn model_premultiplied(lut: Table, pixel: [F32]) -> List<F32> {
  if not (pixel[3] > 0.0) { return [0.0, 0.0, 0.0, pixel[3]] }
  most = F32.max_value()
  a = min(pixel[3], most)
  out = map_color(lut, rgb(pixel[0] / a, pixel[1] / a, pixel[2] / a))
  [out.r, out.g, out.b].map(channel => (channel * a).clamp(-most, most)) + [pixel[3]]
}

test "each premultiplied pixel uses its own alpha, and keeps it" (
  size: SmallSize,
  seed: Int,
  odd: Rgb,
) {
  var rng = random.new(seed)
  lut = random_table(size, edit rng)
  for count in [0, 1, 7, 8, 9, batch_size, 2 * batch_size + 19] {
    given = random_pixels(count, :premultiplied, odd, edit rng)
    var wanted = List<F32>()
    for one in given.chunks(4) { wanted.extend(model_premultiplied(lut, one)) }

    // They're compared as bits, since an alpha may be a NaN.
    expect after(lut, :premultiplied, given).map(x => x.bits()) == wanted.map(x => x.bits())
  }
}

test "a buffer that ends partway through a pixel is refused, and left alone" {
  lut = identity()
  var numbers = List.filled(10, F32(5.0))
  expect apply(lut, edit numbers, :rgb) fails PartialPixel { extra_numbers: 1 }
  expect apply(lut, edit numbers, :rgba) fails PartialPixel { extra_numbers: 2 }
  expect apply(lut, edit numbers[..6], :premultiplied) fails PartialPixel { extra_numbers: 2 }
  expect numbers.all(number => number == 5.0)
}
