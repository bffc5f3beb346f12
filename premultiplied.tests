import random
import ./interpolation { map_color }
import ./samples { SmallSize, gray, negative, odd_numbers, random_color, random_neutral_table }
import ./samples { random_table, rgb, table_of }

fn mapped(lut: Table, color: Rgb, alpha: F32) -> Rgb {
  var colors = [color]
  map_premultiplied(lut, edit colors, [alpha])
  colors[0]
}

// These tell the two zeros apart.
fn bits_of(color: Rgb) -> [u32; 3] { [color.r.bits(), color.g.bits(), color.b.bits()] }

test "each color gets what dividing and multiplying in floats gives" (size: SmallSize, seed: Int) {
  var rng = random.new(seed)
  lut = random_table(size, edit rng)
  given = List.filled_by(43, _ => random_color(edit rng))
  alphas = List.filled_by(43, _ => F32(0.001 + rng.float() * 1.2))
  var colors = copy given
  map_premultiplied(lut, edit colors, alphas)
  for i, a in alphas {
    out = map_color(lut, rgb(given[i].r / a, given[i].g / a, given[i].b / a))
    expect colors[i] == rgb(out.r * a, out.g * a, out.b * a)
  }
}

test "an alpha of 1 changes nothing about a color's mapping" (seed: Int, color: Rgb) {
  var rng = random.new(seed)
  lut = random_table(3, edit rng)
  expect bits_of(mapped(lut, color, 1.0)) == bits_of(map_color(lut, color))
}

test "a clear pixel is black, even through a table that's below 0" (color: Rgb) {
  lut = table_of(2, _ => rgb(0.02, -0.02, F32.max_value()))
  for alpha in [0.0, -0.0, -1e-45, -0.125, -F32.infinity(), F32.nan()] {
    expect bits_of(mapped(lut, color, alpha)) == [0, 0, 0]
  }
}

test "the faintest alpha isn't clear" {
  faintest = F32.from_bits(1)
  expect mapped(negative(), rgb(0.0, faintest, 1.0), faintest) == rgb(faintest, 0.0, 0.0)
}

test "a product that would overflow stops at the largest float" {
  most = F32.max_value()
  expect mapped(table_of(2, _ => rgb(most, -most, 0.5)), gray(0.0), 1.25) == rgb(most, -most, 0.625)
}

test "an infinite alpha counts as the largest float" {
  (most, lut) = (F32.max_value(), table_of(2, _ => rgb(0.0, 0.5, -2.0)))
  expect mapped(lut, gray(1.0), F32.infinity()) == rgb(0.0, most / 2.0, -most)
}

test "a gray stays gray and finite, whatever its level and its alpha" (size: SmallSize, seed: Int) {
  var rng = random.new(seed)
  lut = random_neutral_table(size, edit rng)
  for level in odd_numbers() {
    for alpha in odd_numbers() {
      out = mapped(lut, gray(level), alpha)
      expect out.is_finite() and out == gray(out.r)
    }
  }
}
