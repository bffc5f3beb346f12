// A stack is a list of tables, which a color goes through from the first to the last.

import ./color_sets { ColorSet }
import ./interpolation { map_colors }
import ./rgb { Rgb }
import ./tables { Table, TableSize }

// Maps each of the colors through the whole stack, in place.
pub fn map_through(stack: [Table], edit colors: [Rgb]) {
  for lut in stack { map_colors(lut, edit colors) }
}

// Returns the table that has the stack's color at each of its grid points.
pub fn flatten(stack: [Table], size: TableSize) -> Table {
  grid = ColorSet.grid(size)
  var entries = List.filled_by(grid.count(), i => grid.color(i))
  map_through(stack, edit entries)
  Table.of_colors(size, entries)
}
