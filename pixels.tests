import random
import ./interpolation { map_color }
import ./samples { SmallSize, random_color, random_table, table_of }

test "each pixel gets its own color, and keeps its alpha" (size: SmallSize, seed: Int, odd: Rgb) {
  var rng = random.new(seed)
  lut = random_table(size, edit rng)
  for layout in Layout.all {
    for count in [0, 1, 7, 8, 9, batch_size, 2 * batch_size + 19] {
      var numbers = List<F32>(), wanted = List<F32>()
      for i in 0..count {
        color = if i % 5 == 3 { odd } else { random_color(edit rng) }
        out = map_color(lut, color)
        numbers.extend([color.r, color.g, color.b])
        wanted.extend([out.r, out.g, out.b])
        if layout is :rgba {
          numbers.push(F32(i))
          wanted.push(F32(i))
        }
      }

      apply(lut, edit numbers, layout)
      expect numbers == wanted
    }
  }
}

test "a buffer that ends partway through a pixel is refused, and left alone" {
  lut = table_of(2, color => color)
  var numbers = List.filled(10, F32(5.0))
  expect apply(lut, edit numbers, :rgb) fails PartialPixel { extra_numbers: 1 }
  expect apply(lut, edit numbers, :rgba) fails PartialPixel { extra_numbers: 2 }
  expect numbers.all(number => number == 5.0)
}
