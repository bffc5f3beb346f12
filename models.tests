// Slow, plain models of interpolation and of comparing. Keep them apart from the code that they
// check, however alike they look.

import ./colors { Comparison, Rgb }
import ./comparing { FrameReport }
import ./frames { Frame }
import ./pixels { apply }
import ./samples { rgb }
import ./tables { Table }

// Starts at a cell's darkest corner, and walks along one axis at a time, furthest first, adding
// the color's share of each step.
pub fn model_color(lut: Table, color: Rgb) -> Rgb {
  size = lut.side()
  place = [color.r, color.g, color.b].map(channel => {
    if channel.is_nan() { 0.0 } else { F64(channel).clamp(0.0, 1.0) * F64(size - 1) }
  })

  var corner = place.map(x => Int(x.floor()))
  var total = entry_at(lut, corner)
  for axis in [0, 1, 2].sorted_by(axis => place[axis].floor() - place[axis]) {
    share = place[axis] - place[axis].floor()
    if share == 0.0 { break }
    before = entry_at(lut, corner)
    corner[axis] += 1
    after = entry_at(lut, corner)
    for k in 0..3 { total[k] += share * (after[k] - before[k]) }
  }

  rgb(F32(total[0]), F32(total[1]), F32(total[2]))
}

fn entry_at(lut: Table, point: [Int]) -> [F64; 3] {
  entry = lut.entries[point[0] + lut.side() * (point[1] + lut.side() * point[2])]
  [entry[0], entry[1], entry[2]]
}

// Applies the stack and the table to copies of the frame, as a colorist could, and compares them.
pub fn model_comparisons(stack: [Table], lut: Table, frame: Frame) -> List<Comparison> {
  var stacked = copy frame.numbers, single = copy frame.numbers
  for step in stack {
    apply(step, edit stacked, frame.layout) catch _ { panic("it's cut short") }
  }

  apply(lut, edit single, frame.layout) catch _ { panic("it's cut short") }

  width = if frame.layout is :rgb { 3 } else { 4 }
  List.filled_by(frame.numbers.size / width, i => {
    at = i * width
    Comparison {
      color: color_at(frame.numbers, at),
      from_stack: color_at(stacked, at),
      from_table: color_at(single, at),
      difference: [at, at + 1, at + 2].map(k => (F64(stacked[k]) - single[k]).abs()).sorted()[2],
    }
  })
}

fn color_at(numbers: [F32], at: Int) -> Rgb { rgb(numbers[at], numbers[at + 1], numbers[at + 2]) }

pub fn model_visible(frame: Frame) -> Int {
  match frame.layout {
    :rgb => frame.numbers.size / 3
    :rgba => frame.numbers.size / 4
    :premultiplied => {
      alphas = frame.numbers.chunks(4).map(pixel => pixel[3])
      alphas.size - alphas.count(alpha => alpha <= 0.0 or alpha.is_nan())
    }
  }
}

pub fn model_report(all: [Comparison], visible: Int, tolerance: F64) -> FrameReport {
  most = all.map(each => each.difference).sorted()[all.size - 1]
  worst_position = all.find_where(each => each.difference == most) else panic("it's in the list")
  over = all.count(each => each.difference > tolerance)
  FrameReport { pixels: all.size, visible, over, worst_position, worst: all[worst_position] }
}
