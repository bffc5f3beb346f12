// The proof that an identity table leaves every color as it is.

part of interpolation_spec

pub proof fn identity_keeps_colors(lut: Table, color: Rgb) {
  require is_identity(lut), color.is_in_cube()

  claim are_within(interpolated(lut, color), color, 1e-6)

  size = lut.size
  (x, y, z) = (cell_of(color.r, size), cell_of(color.g, size), cell_of(color.b, size))
  (r, g, b) = (offset_of(color.r, size), offset_of(color.g, size), offset_of(color.b, size))
  lies_in_cell(color.r, size)  // Red is where its cell and offset say,
  lies_in_cell(color.g, size)  // and so is green,
  lies_in_cell(color.b, size)  // and blue.

  (black, white) = (lut.at(x, y, z), lut.at(x + 1, y + 1, z + 1))
  (red, cyan) = (lut.at(x + 1, y, z), lut.at(x, y + 1, z + 1))
  (green, magenta) = (lut.at(x, y + 1, z), lut.at(x + 1, y, z + 1))
  (blue, yellow) = (lut.at(x, y, z + 1), lut.at(x + 1, y + 1, z))

  // All eight corners of the cell hold their own colors.
  prove holds_own_color(lut, x, y, z)
    and holds_own_color(lut, x + 1, y + 1, z + 1)
    and holds_own_color(lut, x + 1, y, z)
    and holds_own_color(lut, x, y + 1, z + 1)
    and holds_own_color(lut, x, y + 1, z)
    and holds_own_color(lut, x + 1, y, z + 1)
    and holds_own_color(lut, x, y, z + 1)
    and holds_own_color(lut, x + 1, y + 1, z)

  if r >= g >= b {
    climbs(size, x, color.r, 1, r, g, b, black.r, red.r, yellow.r, white.r)
    climbs(size, y, color.g, 2, r, g, b, black.g, red.g, yellow.g, white.g)
    climbs(size, z, color.b, 3, r, g, b, black.b, red.b, yellow.b, white.b)
  } else if r >= b >= g {
    climbs(size, x, color.r, 1, r, b, g, black.r, red.r, magenta.r, white.r)
    climbs(size, y, color.g, 3, r, b, g, black.g, red.g, magenta.g, white.g)
    climbs(size, z, color.b, 2, r, b, g, black.b, red.b, magenta.b, white.b)
  } else if g >= r >= b {
    climbs(size, x, color.r, 2, g, r, b, black.r, green.r, yellow.r, white.r)
    climbs(size, y, color.g, 1, g, r, b, black.g, green.g, yellow.g, white.g)
    climbs(size, z, color.b, 3, g, r, b, black.b, green.b, yellow.b, white.b)
  } else if g >= b >= r {
    climbs(size, x, color.r, 3, g, b, r, black.r, green.r, cyan.r, white.r)
    climbs(size, y, color.g, 1, g, b, r, black.g, green.g, cyan.g, white.g)
    climbs(size, z, color.b, 2, g, b, r, black.b, green.b, cyan.b, white.b)
  } else if b >= r >= g {
    climbs(size, x, color.r, 2, b, r, g, black.r, blue.r, magenta.r, white.r)
    climbs(size, y, color.g, 3, b, r, g, black.g, blue.g, magenta.g, white.g)
    climbs(size, z, color.b, 1, b, r, g, black.b, blue.b, magenta.b, white.b)
  } else {
    climbs(size, x, color.r, 3, b, g, r, black.r, blue.r, cyan.r, white.r)
    climbs(size, y, color.g, 2, b, g, r, black.g, blue.g, cyan.g, white.g)
    climbs(size, z, color.b, 1, b, g, r, black.b, blue.b, cyan.b, white.b)
  }
}

// Whether a channel is `offset` of the way across a cell.
spec fn is_across(channel: F32, size: TableSize, cell: Int, offset: F64) -> Bool {
  (low, high) = (F64(cell) / F64(size - 1), F64(cell + 1) / F64(size - 1))
  0 <= cell <= size - 2
    and 0.0 <= offset <= 1.0
    and 0.0 <= channel <= 1.0
    and ((1.0 - offset) * low + offset * high - channel).abs() <= 1e-12
}

proof fn lies_in_cell(channel: F32, size: TableSize) {
  require 0.0 <= channel <= 1.0

  claim is_across(channel, size, cell_of(channel, size), offset_of(channel, size))

  (position, cell) = (position_of(channel, size), cell_of(channel, size))
  prove position <= F64(size - 1)
  prove F64(cell) <= position <= F64(cell + 1)
  prove position - F64(cell) <= F64(cell + 1) - F64(cell)
}

// A tetrahedron's corners are a path of three steps across the cell. This is about the channel that
// rises at one of those steps, and so has that step's offset.
proof fn climbs(
  size: TableSize,
  cell: Int,
  channel: F32,
  step: Int,
  most: F64,
  middle: F64,
  least: F64,
  a: F32,
  b: F32,
  c: F32,
  d: F32,
) {
  require 0.0 <= least <= middle <= most <= 1.0, 1 <= step <= 3
  require is_across(
    channel,
    size,
    cell,
    if step == 1 { most } else if step == 2 { middle } else { least },
  )
  require is_at(a, cell, size), is_at(b, if step == 1 { cell + 1 } else { cell }, size)
  require is_at(c, if step == 3 { cell } else { cell + 1 }, size), is_at(d, cell + 1, size)

  claim (F64(F32(path_sum(most, middle, least, [a, b, c, d]))) - F64(channel)).abs() <= 1e-6

  (low, high) = (F64(cell) / F64(size - 1), F64(cell + 1) / F64(size - 1))
  exact = [low, if step == 1 { high } else { low }, if step == 3 { low } else { high }, high]
  prove 0.0 <= low <= 1.1 and 0.0 <= high <= 1.1
  prove (path_sum(most, middle, least, exact) - F64(channel)).abs() <= 1e-11 by { cases step }
  survives_rounding(most, middle, least, [a, b, c, d], exact, channel)
}

// Rounding the corners to F32, and then their sum, moves the sum only a little.
proof fn survives_rounding(
  most: F64,
  middle: F64,
  least: F64,
  rounded: [F64; 4],
  exact: [F64; 4],
  wanted: F64,
) {
  require 0.0 <= least <= middle <= most <= 1.0, 0.0 <= wanted <= 1.0
  require is_rounded(rounded[0], exact[0]), is_rounded(rounded[1], exact[1])
  require is_rounded(rounded[2], exact[2]), is_rounded(rounded[3], exact[3])
  require (path_sum(most, middle, least, exact) - wanted).abs() <= 1e-11

  claim (F64(F32(path_sum(most, middle, least, rounded))) - wanted).abs() <= 1e-6
}

spec fn is_rounded(rounded: F64, exact: F64) -> Bool {
  0.0 <= exact <= 1.1 and (rounded - exact).abs() <= 1e-7
}

spec fn path_sum(most: F64, middle: F64, least: F64, at: [F64; 4]) -> F64 {
  (1.0 - most) * at[0] + (most - middle) * at[1] + (middle - least) * at[2] + least * at[3]
}
