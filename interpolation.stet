// Tetrahedral interpolation.
//
// Each cell of a table is cut into six tetrahedra, which all share the diagonal from the cell's
// darkest corner to its lightest. A gray lies on that diagonal, so the other corners get no weight,
// and can't tint it.

part proofs/interpolation

import ./colors as rgb { Rgb, are_within }
import ./interpolation_spec { cell_of, interpolated, is_identity, offset_of }
import ./tables { Table, TableSize }

// Returns the color that a table turns `color` into. A channel below 0 or a NaN counts as 0, and
// one above 1 counts as 1. The result isn't clamped.
export fn map_color(lut: Table, color: Rgb) -> Rgb {
  claim identical(result, interpolated(lut, color))
  claim result.is_finite()
  claim if color.is_gray() and lut.has_neutral_grays() { result.is_gray() } by {
    keeps_gray(lut, tetrahedron_around(color, lut.size), locate(color.r, lut.size).0)
  }

  // A table that should change nothing shifts no color. This would catch a slip that the code and
  // the formula share.
  claim if is_identity(lut) and color.is_in_cube() { are_within(result, color, 1e-6) } by {
    interpolation_spec.identity_keeps_colors(lut, color)
  }

  blend(lut, tetrahedron_around(color, lut.size))
}

// Callers map this many colors at a time, so that they stay in the processor's nearest cache.
pub const batch_size = 256

const lanes = 8

// Maps each of the colors in place, exactly as `map_color` would. It finds several colors'
// tetrahedra at once, one in each lane of a vector, and then blends each color's channels at once.
pub simd fn map_colors(lut: Table, edit colors: [Rgb]) {
  claim every i, color in colors { identical(color, map_color(lut, (old colors)[i])) }

  var reds = [F32(0); lanes], greens = [F32(0); lanes], blues = [F32(0); lanes]
  var corners = [[i32(0); lanes]; 4], weights = [[0.0; lanes]; 4]
  var done: Size = 0
  while done + lanes <= colors.size {
    invariant is_mapped_up_to(lut, old colors, colors, done)

    for k in 0..lanes {
      invariant every j in 0..k {
        identical(Rgb { r: reds[j], g: greens[j], b: blues[j] }, colors[done + j])
      }

      (reds[k], greens[k], blues[k]) = (colors[done + k].r, colors[done + k].g, colors[done + k].b)
    }

    for k in 0..lanes {
      invariant every j in 0..k {
        identical(in_lane(corners, weights, j), tetrahedron_around(colors[done + j], lut.size))
      }

      around = tetrahedron_around(Rgb { r: reds[k], g: greens[k], b: blues[k] }, lut.size)
      (at, w) = (around.corners, around.weights)
      (corners[0][k], corners[1][k], corners[2][k], corners[3][k]) = (at[0], at[1], at[2], at[3])
      (weights[0][k], weights[1][k], weights[2][k], weights[3][k]) = (w[0], w[1], w[2], w[3])
    }

    for k in 0..lanes { colors[done + k] = blend(lut, in_lane(corners, weights, k)) }

    done += lanes
  }

  for i in done..colors.size { colors[i] = map_color(lut, colors[i]) }
}

spec fn is_mapped_up_to(lut: Table, before: [Rgb], after: [Rgb], done: Int) -> Bool {
  before.size == after.size and every i, color in after {
    identical(color, if i < done { map_color(lut, before[i]) } else { before[i] })
  }
}

inline fn in_lane(corners: [[i32; lanes]; 4], weights: [[F64; lanes]; 4], k: Size) -> Tetrahedron {
  require k < lanes

  Tetrahedron {
    corners: [corners[0][k], corners[1][k], corners[2][k], corners[3][k]],
    weights: [weights[0][k], weights[1][k], weights[2][k], weights[3][k]],
  }
}

// The positions of four corners among a table's entries, from the darkest to the lightest, and the
// share that each has in a color.
data Tetrahedron { corners: [i32; 4], weights: [F64; 4] }

// Whether none of the weights is negative, and they add up to no more than 1, but for rounding.
spec fn are_shares(w: [F64; 4]) -> Bool {
  0.0 <= w[0] <= 1.0
    and 0.0 <= w[1] <= 1.0
    and 0.0 <= w[2] <= 1.0
    and 0.0 <= w[3] <= 1.0
    and w[0] + w[1] + w[2] + w[3] <= 1.000000000001
}

// Whether all the weight is on the two ends of a cell that's on the table's gray diagonal.
spec fn is_on_diagonal(around: Tetrahedron, size: Int, cell: Int) -> Bool {
  0 <= cell <= size - 2
    and around.weights[1] == 0.0
    and around.weights[2] == 0.0
    and around.corners[0] == tables.gray_position(size, cell)
    and around.corners[3] == tables.gray_position(size, cell + 1)
}

inline fn tetrahedron_around(color: Rgb, size: TableSize) -> Tetrahedron {
  claim every corner in result.corners { 0 <= corner < size * size * size }
  claim are_shares(result.weights)
  claim if color.is_gray() { is_on_diagonal(result, size, locate(color.r, size).0) }

  (red_cell, red) = locate(color.r, size)
  (green_cell, green) = locate(color.g, size)
  (blue_cell, blue) = locate(color.b, size)
  most = larger(larger(red, green), blue)
  middle = larger(smaller(red, green), smaller(larger(red, green), blue))
  least = smaller(smaller(red, green), blue)
  prove 0.0 <= least <= middle <= most <= 1.0
  prove (1.0 - most) + (most - middle) + (middle - least) + least <= 1.000000000001

  // The path across the cell goes first along the axis on which the color is furthest in, and last
  // along the one on which it's least far. Ties go opposite ways, so those are never the same axis.
  (red_step, green_step, blue_step) = (i32(1), i32(size), i32(size * size))
  first_step = if red == most { red_step } else if green == most { green_step } else { blue_step }
  last_step = if blue == least { blue_step } else if green == least { green_step } else { red_step }
  darkest = red_cell + green_cell * green_step + blue_cell * blue_step
  lightest = darkest + red_step + green_step + blue_step

  Tetrahedron {
    corners: [darkest, darkest + first_step, lightest - last_step, lightest],
    weights: [1.0 - most, most - middle, middle - least, least],
  }
}

// Returns the cell that a channel is in, and how far across that cell it is, from 0 to 1.
inline fn locate(channel: F32, size: TableSize) -> (i32, F64) {
  claim 0 <= result.0 <= size - 2
  claim 0.0 <= result.1 <= 1.0
  claim result.0 == cell_of(channel, size) and identical(result.1, offset_of(channel, size))

  from_zero: F32 = if channel > 0.0 { channel } else { 0.0 }
  in_range: F32 = if from_zero < 1.0 { from_zero } else { 1.0 }
  position = F64(in_range) * F64(size - 1)
  proof stays_within(in_range, F64(size - 1))

  // A channel of 1 is at the far end of the last cell.
  cell = min(i32(position.to_int_clamped(0, tables.max_size)), i32(size - 2))
  prove position <= F64(cell + 1)
  prove position - F64(cell) <= F64(cell + 1) - F64(cell)
  (cell, position - F64(cell))
}

inline fn blend(lut: Table, around: Tetrahedron) -> Rgb {
  (at, w) = (around.corners, around.weights)
  (a, b, c, d) = (lut.entries[at[0]], lut.entries[at[1]], lut.entries[at[2]], lut.entries[at[3]])
  var sums = [F32(0); 4]
  for k in 0..4 { sums[k] = weighted_sum(w, a[k], b[k], c[k], d[k]) }

  tables.color_of(sums)
}

// This adds in F64, so a flat part of a table stays exactly flat, and large entries can't overflow.
inline fn weighted_sum(w: [F64; 4], a: F32, b: F32, c: F32, d: F32) -> F32 {
  claim if are_shares(w) and a.is_finite() and b.is_finite() and c.is_finite() and d.is_finite() {
    result.is_finite()
  } by {
    sum_keeps_limit(w, a, b, c, d, F32.max_value())
  }

  F32(w[0] * a + w[1] * b + w[2] * c + w[3] * d)
}

// Unlike `max` and `min`, these don't look for NaNs, so each is one instruction.
inline fn larger(a: F64, b: F64) -> F64 {
  if a > b { a } else { b }
}

inline fn smaller(a: F64, b: F64) -> F64 {
  if a < b { a } else { b }
}
