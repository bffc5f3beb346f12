// The colors on which a bake is checked, as README.md lists them. Only claims use this. It shares
// no constant or helper with color_sets.stet, so the code can't check other colors and stay proved.

import ./colors { Rgb }
import ./tables { Table, TableSize }

// Whether a table of this size is compared with the stack on this color.
//
// Each of these colors goes into the stack's first table. So a later table is only read at its own
// grid points if the tables before it happen to send a checked color there.
pub spec fn is_checked(stack: [Table], size: TableSize, color: Rgb) -> Bool {
  is_on_grid(2 * size - 1, color)
    or (any lut in stack { is_on_grid(lut.size, color) })
    or is_12_bit_gray(color)
    or is_scattered(color)
}

// Whether a color is a point of the grid that has `size` points on a side.
pub spec fn is_on_grid(size: Int, color: Rgb) -> Bool {
  any red in 0..size {
    any green in 0..size {
      any blue in 0..size { identical(color, grid_point(size, red, green, blue)) }
    }
  }
}

pub spec fn is_12_bit_gray(color: Rgb) -> Bool {
  any code in 0..4096 { identical(color, grid_point(4096, code, code, code)) }
}

pub spec fn is_scattered(color: Rgb) -> Bool {
  any i in 0..262_144 { identical(color, r3_point(i)) }
}

// The color that a grid point stands for, as nearly as an F32 can hold it.
pub spec fn grid_point(size: Int, red: Int, green: Int, blue: Int) -> Rgb {
  last = F32(size - 1)
  Rgb { r: F32(red) / last, g: F32(green) / last, b: F32(blue) / last }
}

// A point of Roberts' R3 sequence, to 24 bits.
pub spec fn r3_point(i: Int) -> Rgb {
  Rgb {
    r: F32(i * 13_743_435 % 16_777_216) / 16_777_216.0,
    g: F32(i * 11_258_243 % 16_777_216) / 16_777_216.0,
    b: F32(i * 9_222_443 % 16_777_216) / 16_777_216.0,
  }
}
