// Tetrahedral interpolation.
//
// Each cell of a table is cut into six tetrahedra, which all share the diagonal from the cell's
// darkest corner to its lightest. A gray lies on that diagonal, so the other corners get no weight,
// and can't tint it.

import ./rgb { Rgb }
import ./tables { Table, TableSize }

// Returns the color that a table turns `color` into. A channel below 0 or a NaN counts as 0, and
// one above 1 counts as 1. The result isn't clamped.
export fn map_color(lut: Table, color: Rgb) -> Rgb {
  blend(lut, tetrahedron_around(color, lut.size))
}

const lanes = 8

// Maps each of the colors in place, exactly as `map_color` would. It finds several colors'
// tetrahedra at once, one in each lane of a vector, and then blends each color's channels at once.
pub simd fn map_colors(lut: Table, edit colors: [Rgb]) {
  var reds = [F32(0); lanes], greens = [F32(0); lanes], blues = [F32(0); lanes]
  var corners = [[i32(0); lanes]; 4], weights = [[0.0; lanes]; 4]
  var done: Size = 0
  while done + lanes <= colors.size {
    for k in 0..lanes {
      (reds[k], greens[k], blues[k]) = (colors[done + k].r, colors[done + k].g, colors[done + k].b)
    }

    for k in 0..lanes {
      around = tetrahedron_around(Rgb { r: reds[k], g: greens[k], b: blues[k] }, lut.size)
      for c in 0..4 {
        (corners[c][k], weights[c][k]) = (around.corners[c], around.weights[c])
      }
    }

    for k in 0..lanes {
      colors[done + k] = blend(lut, Tetrahedron {
        corners: [corners[0][k], corners[1][k], corners[2][k], corners[3][k]],
        weights: [weights[0][k], weights[1][k], weights[2][k], weights[3][k]],
      })
    }

    done += lanes
  }

  for i in done..colors.size { colors[i] = map_color(lut, colors[i]) }
}

// The positions of four corners among a table's entries, from the darkest to the lightest, and the
// share that each has in a color.
data Tetrahedron { corners: [i32; 4], weights: [F64; 4] }

inline fn tetrahedron_around(color: Rgb, size: TableSize) -> Tetrahedron {
  (red_cell, red) = locate(color.r, size)
  (green_cell, green) = locate(color.g, size)
  (blue_cell, blue) = locate(color.b, size)
  most = larger(larger(red, green), blue)
  middle = larger(smaller(red, green), smaller(larger(red, green), blue))
  least = smaller(smaller(red, green), blue)

  // The path across the cell goes first along the axis on which the color is furthest in, and last
  // along the one on which it's least far. Ties go opposite ways, so those are never the same axis.
  (red_step, green_step, blue_step) = (i32(1), i32(size), i32(size * size))
  first_step = if red == most { red_step } else if green == most { green_step } else { blue_step }
  last_step = if blue == least { blue_step } else if green == least { green_step } else { red_step }
  darkest = red_cell + green_cell * green_step + blue_cell * blue_step
  lightest = darkest + red_step + green_step + blue_step

  Tetrahedron {
    corners: [darkest, darkest + first_step, lightest - last_step, lightest],
    weights: [1.0 - most, most - middle, middle - least, least],
  }
}

// Returns the cell that a channel is in, and how far across that cell it is, from 0 to 1.
inline fn locate(channel: F32, size: TableSize) -> (i32, F64) {
  from_zero: F32 = if channel > 0.0 { channel } else { 0.0 }
  in_range: F32 = if from_zero < 1.0 { from_zero } else { 1.0 }
  position = F64(in_range) * F64(size - 1)

  // A channel of 1 is at the far end of the last cell.
  cell = min(i32(position.to_int_clamped(0, tables.max_size)), i32(size - 2))
  (cell, position - F64(cell))
}

// The sums are in F64, so a flat part of a table stays exactly flat, and large entries can't
// overflow.
inline fn blend(lut: Table, around: Tetrahedron) -> Rgb {
  (at, w) = (around.corners, around.weights)
  (a, b, c, d) = (lut.entries[at[0]], lut.entries[at[1]], lut.entries[at[2]], lut.entries[at[3]])
  var sums = [F32(0); 4]
  for k in 0..4 {
    sums[k] = F32(w[0] * a[k] + w[1] * b[k] + w[2] * c[k] + w[3] * d[k])
  }

  tables.color_of(sums)
}

// Unlike `max` and `min`, these don't look for NaNs, so each is one instruction.
inline fn larger(a: F64, b: F64) -> F64 {
  if a > b { a } else { b }
}

inline fn smaller(a: F64, b: F64) -> F64 {
  if a < b { a } else { b }
}
