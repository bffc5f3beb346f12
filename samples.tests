// Tables, colors and frames for the tests, and plain models of interpolation and of comparing.

import random
import ./colors { Comparison, Rgb }
import ./comparing { FrameReport }
import ./frames { Frame, Layout }
import ./pixels { apply }
import ./tables { Table }

pub type SmallSize = Int where 2 <= it <= 7

pub fn rgb(r: F32, g: F32, b: F32) -> Rgb { Rgb { r, g, b } }
pub fn gray(level: F32) -> Rgb { rgb(level, level, level) }

// Returns a color in the cube, or a little outside it.
pub fn random_color(edit rng: random.Rng) -> Rgb {
  rgb(F32(rng.float() * 1.2 - 0.1), F32(rng.float() * 1.2 - 0.1), F32(rng.float() * 1.2 - 0.1))
}

// Numbers at which dividing or multiplying is likely to go wrong.
pub fn odd_numbers() -> List<F32> {
  (most, infinity) = (F32.max_value(), F32.infinity())
  [0.0, -0.0, 1e-45, 1e-39, 0.3, 1.0, 1.25, -0.125, most, infinity, -infinity, F32.nan()]
}

// Returns the table that has `look(color)` at each grid point.
pub fn table_of(size: Int, look: fn(Rgb) -> Rgb) -> Table {
  var numbers = List<F32>()
  last = F32(size - 1)
  for b in 0..size {
    for g in 0..size {
      for r in 0..size {
        entry = look(rgb(F32(r) / last, F32(g) / last, F32(b) / last))
        numbers.extend([entry.r, entry.g, entry.b])
      }
    }
  }

  Table.new(size, numbers) catch damage { panic("{damage}") }
}

pub fn negative() -> Table {
  table_of(2, color => rgb(1.0 - color.r, 1.0 - color.g, 1.0 - color.b))
}

pub fn squared() -> Table {
  table_of(3, color => rgb(color.r * color.r, color.g * color.g, color.b * color.b))
}

pub fn random_table(size: Int, edit rng: random.Rng) -> Table {
  table_of(size, _ => random_color(edit rng))
}

// Returns a table whose grays are neutral, and whose other entries are anything.
pub fn random_neutral_table(size: Int, edit rng: random.Rng) -> Table {
  table_of(size, color => {
    entry = random_color(edit rng)
    if color.r == color.g == color.b { gray(entry.r) } else { entry }
  })
}

pub fn is_near(a: Rgb, b: Rgb, margin: F32) -> Bool {
  (a.r - b.r).abs() <= margin and (a.g - b.g).abs() <= margin and (a.b - b.b).abs() <= margin
}

// Starts at a cell's darkest corner, and walks along one axis at a time, furthest first, adding
// the color's share of each step.
pub fn model_color(lut: Table, color: Rgb) -> Rgb {
  size = lut.side()
  place = [color.r, color.g, color.b].map(channel => {
    if channel.is_nan() { 0.0 } else { F64(channel).clamp(0.0, 1.0) * F64(size - 1) }
  })

  var corner = place.map(x => Int(x.floor()))
  var total = entry_at(lut, corner)
  for axis in [0, 1, 2].sorted_by(axis => place[axis].floor() - place[axis]) {
    share = place[axis] - place[axis].floor()
    if share == 0.0 { break }
    before = entry_at(lut, corner)
    corner[axis] += 1
    after = entry_at(lut, corner)
    for k in 0..3 { total[k] += share * (after[k] - before[k]) }
  }

  rgb(F32(total[0]), F32(total[1]), F32(total[2]))
}

fn entry_at(lut: Table, point: [Int]) -> [F64; 3] {
  entry = lut.entries[point[0] + lut.side() * (point[1] + lut.side() * point[2])]
  [entry[0], entry[1], entry[2]]
}

// An identity, but for one grid point. At size 2 it bakes to the identity.
pub fn bump() -> Table {
  table_of(3, color => if color == rgb(0.5, 0.0, 0.0) { rgb(0.75, 0.0, 0.0) } else { color })
}

// Four pixels on which the identity misses `bump` by 0, 0.125, 0.25 and 0.25.
pub fn on_the_bump() -> List<F32> {
  [0.0, 0.0, 1.0, 0.25, 0.0, 0.0, 0.5, 0.0, 0.0, 0.5, -3.0, F32.nan()]
}

// Four premultiplied pixels, on which the identity misses `bump` by 0.0625, 0.125, 0 and 0.0625.
pub fn faintly_on_the_bump() -> List<F32> {
  [0.125, 0.0, 0.0, 0.25, 0.25, 0.0, 0.0, 0.5, 0.5, 0.0, 0.0, 0.0, 0.125, 0.0, 0.0, 1.0]
}

pub fn rgb_frame(numbers: [F32]) -> Frame { Frame { numbers, layout: :rgb } }
pub fn premultiplied_frame(numbers: [F32]) -> Frame { Frame { numbers, layout: :premultiplied } }

// Returns the numbers of a frame in which many pixels are `odd`, so that their differences tie.
pub fn random_pixels(count: Int, layout: Layout, odd: Rgb, edit rng: random.Rng) -> List<F32> {
  var numbers = List<F32>()
  for _ in 0..count {
    color = if rng.below(5) == 0 { odd } else { random_color(edit rng) }
    numbers.extend([color.r, color.g, color.b])
    if layout is not :rgb { numbers.push(random_alpha(edit rng)) }
  }

  numbers
}

fn random_alpha(edit rng: random.Rng) -> F32 {
  odd = odd_numbers()
  if rng.below(5) == 0 { odd[rng.below(odd.size)] } else { F32(rng.float()) }
}

// Applies the stack and the table to copies of the frame, as a colorist could, and compares them.
pub fn model_comparisons(stack: [Table], lut: Table, frame: Frame) -> List<Comparison> {
  var stacked = copy frame.numbers, single = copy frame.numbers
  for step in stack {
    apply(step, edit stacked, frame.layout) catch _ { panic("it's cut short") }
  }

  apply(lut, edit single, frame.layout) catch _ { panic("it's cut short") }

  width = if frame.layout is :rgb { 3 } else { 4 }
  List.filled_by(frame.numbers.size / width, i => {
    at = i * width
    Comparison {
      color: color_at(frame.numbers, at),
      from_stack: color_at(stacked, at),
      from_table: color_at(single, at),
      difference: [at, at + 1, at + 2].map(k => (F64(stacked[k]) - single[k]).abs()).sorted()[2],
    }
  })
}

fn color_at(numbers: [F32], at: Int) -> Rgb { rgb(numbers[at], numbers[at + 1], numbers[at + 2]) }

pub fn model_visible(frame: Frame) -> Int {
  match frame.layout {
    :rgb => frame.numbers.size / 3
    :rgba => frame.numbers.size / 4
    :premultiplied => {
      alphas = frame.numbers.chunks(4).map(pixel => pixel[3])
      alphas.size - alphas.count(alpha => alpha <= 0.0 or alpha.is_nan())
    }
  }
}

pub fn model_report(all: [Comparison], visible: Int, tolerance: F64) -> FrameReport {
  most = all.map(each => each.difference).sorted()[all.size - 1]
  worst_position = all.find_where(each => each.difference == most) else panic("it's in the list")
  over = all.count(each => each.difference > tolerance)
  FrameReport { pixels: all.size, visible, over, worst_position, worst: all[worst_position] }
}
