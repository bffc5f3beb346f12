// What tetrahedral interpolation is, as a textbook gives it. Only claims use this, and it shares no
// arithmetic with interpolation.stet, so that a slip there can't change both.

part proofs/interpolation_spec

import ./colors { Rgb, are_within }
import ./tables { Table, TableSize }

// The color that tetrahedral interpolation gives. There's a case for each tetrahedron of a cell.
pub spec fn interpolated(lut: Table, color: Rgb) -> Rgb {
  size = lut.size
  (x, y, z) = (cell_of(color.r, size), cell_of(color.g, size), cell_of(color.b, size))
  (r, g, b) = (offset_of(color.r, size), offset_of(color.g, size), offset_of(color.b, size))

  // The cell's corners are named after those of the whole cube.
  (black, white) = (lut.at(x, y, z), lut.at(x + 1, y + 1, z + 1))
  (red, cyan) = (lut.at(x + 1, y, z), lut.at(x, y + 1, z + 1))
  (green, magenta) = (lut.at(x, y + 1, z), lut.at(x + 1, y, z + 1))
  (blue, yellow) = (lut.at(x, y, z + 1), lut.at(x + 1, y + 1, z))

  if r >= g >= b {
    return mix([1.0 - r, r - g, g - b, b], black, red, yellow, white)
  }

  if r >= b >= g {
    return mix([1.0 - r, r - b, b - g, g], black, red, magenta, white)
  }

  if g >= r >= b {
    return mix([1.0 - g, g - r, r - b, b], black, green, yellow, white)
  }

  if g >= b >= r {
    return mix([1.0 - g, g - b, b - r, r], black, green, cyan, white)
  }

  if b >= r >= g {
    return mix([1.0 - b, b - r, r - g, g], black, blue, magenta, white)
  }

  mix([1.0 - b, b - g, g - r, r], black, blue, cyan, white)
}

// How many cells a channel is from black, once it's clamped. A NaN counts as 0.
pub spec fn position_of(channel: F32, size: TableSize) -> F64 {
  level = if channel >= 1.0 { 1.0 } else if channel > 0.0 { F64(channel) } else { 0.0 }
  level * F64(size - 1)
}

// The cell that a channel is in. A channel of 1 is in the last one.
pub spec fn cell_of(channel: F32, size: TableSize) -> Int {
  position_of(channel, size).to_int_clamped(0, size - 2)
}

// How far across its cell a channel is.
pub spec fn offset_of(channel: F32, size: TableSize) -> F64 {
  position_of(channel, size) - F64(cell_of(channel, size))
}

// A weighted sum of four colors, which is added up in F64 and then rounded to F32.
pub spec fn mix(w: [F64; 4], a: Rgb, b: Rgb, c: Rgb, d: Rgb) -> Rgb {
  Rgb {
    r: F32(w[0] * a.r + w[1] * b.r + w[2] * c.r + w[3] * d.r),
    g: F32(w[0] * a.g + w[1] * b.g + w[2] * c.g + w[3] * d.g),
    b: F32(w[0] * a.b + w[1] * b.b + w[2] * c.b + w[3] * d.b),
  }
}

// Whether each grid point holds its own color, as nearly as an F32 can.
pub spec fn is_identity(lut: Table) -> Bool {
  every red in 0..lut.size {
    every green in 0..lut.size {
      every blue in 0..lut.size { holds_own_color(lut, red, green, blue) }
    }
  }
}

spec fn holds_own_color(lut: Table, red: Int, green: Int, blue: Int) -> Bool {
  (color, size) = (lut.at(red, green, blue), lut.size)
  is_at(color.r, red, size) and is_at(color.g, green, size) and is_at(color.b, blue, size)
}

spec fn is_at(channel: F32, point: Int, size: TableSize) -> Bool {
  0 <= point < size and (F64(channel) - F64(point) / F64(size - 1)).abs() <= 1e-7
}
