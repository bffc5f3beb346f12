// Tables, colors and frames for the tests.

import random
import ./colors { Rgb }
import ./frames { Frame, Layout }
import ./tables { Table }

pub type SmallSize = Int where 2 <= it <= 7

pub fn rgb(r: F32, g: F32, b: F32) -> Rgb { Rgb { r, g, b } }
pub fn gray(level: F32) -> Rgb { rgb(level, level, level) }

// Returns a color in the cube, or a little outside it.
pub fn random_color(edit rng: random.Rng) -> Rgb {
  rgb(F32(rng.float() * 1.2 - 0.1), F32(rng.float() * 1.2 - 0.1), F32(rng.float() * 1.2 - 0.1))
}

// Numbers at which dividing or multiplying is likely to go wrong.
pub fn odd_numbers() -> List<F32> {
  (most, infinity) = (F32.max_value(), F32.infinity())
  [0.0, -0.0, 1e-45, 1e-39, 0.3, 1.0, 1.25, -0.125, most, infinity, -infinity, F32.nan()]
}

// Returns the table that has `look(color)` at each grid point.
pub fn table_of(size: Int, look: fn(Rgb) -> Rgb) -> Table {
  var numbers = List<F32>()
  last = F32(size - 1)
  for b in 0..size {
    for g in 0..size {
      for r in 0..size {
        entry = look(rgb(F32(r) / last, F32(g) / last, F32(b) / last))
        numbers.extend([entry.r, entry.g, entry.b])
      }
    }
  }

  Table.new(size, numbers) catch damage { panic("{damage}") }
}

// Returns the table that puts each channel through `curve` by itself.
pub fn curve_table(size: Int, curve: fn(F32) -> F32) -> Table {
  table_of(size, color => rgb(curve(color.r), curve(color.g), curve(color.b)))
}

pub fn identity() -> Table { table_of(2, color => color) }

pub fn negative() -> Table {
  table_of(2, color => rgb(1.0 - color.r, 1.0 - color.g, 1.0 - color.b))
}

pub fn squared() -> Table {
  table_of(3, color => rgb(color.r * color.r, color.g * color.g, color.b * color.b))
}

pub fn random_table(size: Int, edit rng: random.Rng) -> Table {
  table_of(size, _ => random_color(edit rng))
}

// Returns a table whose grays are neutral, and whose other entries are anything.
pub fn random_neutral_table(size: Int, edit rng: random.Rng) -> Table {
  table_of(size, color => {
    entry = random_color(edit rng)
    if color.r == color.g == color.b { gray(entry.r) } else { entry }
  })
}

// Returns a table that leaves its own grays as they are, and whose other entries are anything. Any
// bake of it matches the grays, so a frame decides whether a size is good enough.
pub fn random_table_sparing_grays(size: Int, edit rng: random.Rng) -> Table {
  table_of(size, color => {
    if color.r == color.g == color.b { color } else { random_color(edit rng) }
  })
}

pub fn is_near(a: Rgb, b: Rgb, margin: F32) -> Bool {
  (a.r - b.r).abs() <= margin and (a.g - b.g).abs() <= margin and (a.b - b.b).abs() <= margin
}

// An identity, but for one grid point. At size 2 it bakes to the identity.
pub fn bump() -> Table {
  table_of(3, color => if color == rgb(0.5, 0.0, 0.0) { rgb(0.75, 0.0, 0.0) } else { color })
}

// Four `rgb` pixels, on which the identity misses `bump` by 0, 0.125, 0.25 and 0.25. The last is
// out of range, and ties with the third once it's clamped.
pub fn tied_bump_pixels() -> List<F32> {
  [0.0, 0.0, 1.0, 0.25, 0.0, 0.0, 0.5, 0.0, 0.0, 0.5, -3.0, F32.nan()]
}

// Four `rgb` pixels, on which the identity misses `bump` by 0.0625, 0.25, 0 and 0.125. No two tie,
// so each pixel that's allowed to be over lowers the least tolerance.
pub fn untied_bump_pixels() -> List<F32> {
  [0.125, 0.0, 0.0, 0.5, 0.0, 0.0, 0.0, 0.0, 1.0, 0.25, 0.0, 0.0]
}

// Four premultiplied pixels, on which the identity misses `bump` by 0.0625, 0.125, 0 and 0.0625.
// The first two are faint, the third is clear and the last is opaque.
pub fn premultiplied_bump_pixels() -> List<F32> {
  [0.125, 0.0, 0.0, 0.25, 0.25, 0.0, 0.0, 0.5, 0.5, 0.0, 0.0, 0.0, 0.125, 0.0, 0.0, 1.0]
}

pub fn rgb_frame(numbers: [F32]) -> Frame { Frame { numbers, layout: :rgb } }
pub fn premultiplied_frame(numbers: [F32]) -> Frame { Frame { numbers, layout: :premultiplied } }

// Returns the numbers of a frame in which many pixels are `odd`, so that their differences tie.
pub fn random_pixels(count: Int, layout: Layout, odd: Rgb, edit rng: random.Rng) -> List<F32> {
  var numbers = List<F32>()
  for _ in 0..count {
    color = if rng.below(5) == 0 { odd } else { random_color(edit rng) }
    numbers.extend([color.r, color.g, color.b])
    if layout is not :rgb { numbers.push(random_alpha(edit rng)) }
  }

  numbers
}

fn random_alpha(edit rng: random.Rng) -> F32 {
  odd = odd_numbers()
  if rng.below(5) == 0 { odd[rng.below(odd.size)] } else { F32(rng.float()) }
}
