// Sets of colors that are worked out as they're needed, since a fine grid has too many to keep.

part proofs/color_sets

import ./color_sets_spec { grid_point, is_12_bit_gray, is_on_grid, is_scattered, r3_point }
import ./colors as rgb { Rgb }
import ./tables

// The finest grid has a point halfway between each two of the largest table's.
pub type GridSize = Int where 2 <= it <= 2 * tables.max_size - 1

pub type ColorSet = grid(GridSize) | grays | scattered

// Every gray of a 12-bit signal.
const gray_count = 4096
const scattered_count = 1 << 18

pub fn ColorSet.count(self) -> Size {
  match self {
    :grid(size) => size * size * size
    :grays => gray_count
    :scattered => scattered_count
  }
}

pub spec fn ColorSet.has(self, color: Rgb) -> Bool {
  match self {
    :grid(size) => is_on_grid(size, color)
    :grays => is_12_bit_gray(color)
    :scattered => is_scattered(color)
  }
}

// Returns one color of the set. A grid's are in the order of a table's entries.
pub inline fn ColorSet.color(self, i: Size) -> Rgb {
  proved require i < @count()

  match self {
    :grid(size) => {
      (red, green, blue) = (i % size, i / size % size, i / size / size)
      Rgb { r: level(red, size), g: level(green, size), b: level(blue, size) }
    }
    :grays => Rgb { r: level(i, gray_count), g: level(i, gray_count), b: level(i, gray_count) }

    // This is Roberts' R3 sequence, which fills the cube evenly and lines up with no grid.
    :scattered => Rgb { r: turn(i, 13_743_435), g: turn(i, 11_258_243), b: turn(i, 9_222_443) }
  }
}

pub proof fn diagonal_is_gray(size: GridSize, i: Size) {
  require i < size

  claim 0 <= tables.gray_position(size, i) < size * size * size
  claim ColorSet.grid(size).color(tables.gray_position(size, i)).is_gray()

  at = tables.gray_position(size, i)
  prove at % size == i and at / size == i + i * size
  prove at / size % size == i and at / size / size == i
}

// Returns one of `count` evenly spaced levels from 0 to 1.
fn level(i: Size, count: Size) -> F32 { F32(i) / F32(count - 1) }

// Returns where `i` steps around a circle end, from 0 to 1, if the circle is 2^24 long.
fn turn(i: Size, step: u32) -> F32 { F32((u32.wrap(i) *% step) & 0xFF_FFFF) / 16_777_216.0 }
