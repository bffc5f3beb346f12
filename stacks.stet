// A stack is a list of tables, which a color goes through from the first to the last.

import ./color_sets { ColorSet }
import ./color_sets_spec { grid_point }
import ./colors as rgb { Rgb }
import ./interpolation { map_color, map_colors }
import ./tables { Table, TableSize }

// The color that comes out when the tables are applied one after another.
pub spec fn through(stack: [Table], color: Rgb) -> Rgb {
  claim if stack.size > 0 { result.is_finite() }
  claim if color.is_gray() and has_neutral_grays(stack) { result.is_gray() }

  last = stack.last() else return color
  map_color(last, through(stack[..stack.size - 1], color))
}

pub spec fn has_neutral_grays(stack: [Table]) -> Bool {
  every lut in stack { lut.has_neutral_grays() }
}

// The stack's color at a point of a grid. A float can't hold most such points, so if the grid is
// the first table's own, that table gives its entry, and not the color of the nearest float.
pub spec fn at_grid_point(stack: [Table], size: Int, red: Int, green: Int, blue: Int) -> Rgb {
  if stack.size > 0 and stack[0].size == size {
    through(stack[1..], stack[0].at(red, green, blue))
  } else {
    through(stack, grid_point(size, red, green, blue))
  }
}

// Whether a table has the stack's own color at each of its grid points.
pub spec fn is_flattened(stack: [Table], lut: Table) -> Bool {
  every red in 0..lut.size {
    every green in 0..lut.size {
      every blue in 0..lut.size {
        identical(lut.at(red, green, blue), at_grid_point(stack, lut.size, red, green, blue))
      }
    }
  }
}

// Maps each of the colors through the whole stack, in place.
pub fn map_through(stack: [Table], edit colors: [Rgb]) {
  claim every i, color in colors { identical(color, through(stack, (old colors)[i])) }

  for lut in stack { map_colors(lut, edit colors) }
}

// Returns the table that has the stack's color at each of its grid points.
pub fn flatten(stack: [Table], size: TableSize) -> Table {
  proved require stack.size > 0

  claim result.size == size
  claim is_flattened(stack, result) by {
    prove every red in 0..size {
      every green in 0..size {
        every blue in 0..size {
          identical(result.at(red, green, blue), at_grid_point(stack, size, red, green, blue))
        }
      }
    } by {
      color_sets.finds_grid_point(size, red, green, blue)
    }
  }

  claim if has_neutral_grays(stack) { result.has_neutral_grays() } by {
    prove every i in 0..size {
      ColorSet.grid(size).color(tables.gray_position(size, i)).is_gray()
    } by {
      color_sets.diagonal_is_gray(size, i)
    }
  }

  grid = ColorSet.grid(size)
  var (entries, rest) = if stack[0].size == size {
    (stack[0].colors(), stack[1..])
  } else {
    (List.filled_by(grid.count(), i => grid.color(i)), stack)
  }

  map_through(rest, edit entries)
  Table.of_colors(size, entries)
}
