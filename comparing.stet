// Finds the color on which one table strays furthest from a stack.

import ./color_sets { ColorSet }
import ./interpolation { map_colors }
import ./rgb { Rgb, difference }
import ./stacks { map_through }
import ./tables { Table, TableSize }

// What the stack and the single table each make of one color, and the most that a channel differs.
pub data Comparison { color: Rgb, from_stack: Rgb, from_table: Rgb, difference: F64 }

// Returns the colors on which a table of this size is checked:
// - Scattered ones, so that a coarse table doesn't pass for lack of places to look.
// - The grays, where an error is easiest to see.
// - Its own grid points, and the middle of every edge of every tetrahedron, which is where it
//   strays furthest from a smooth look.
// - The grid points of each table in the stack, which is where a look has its sharp corners.
pub fn checked_colors(stack: [Table], size: TableSize) -> List<ColorSet> {
  var sets: List<ColorSet> = [:scattered, :grays, :grid(2 * size - 1)]
  for lut in stack { sets.push_unique(:grid(lut.size)) }
  sets
}

// This many colors are compared at a time, so that they stay in the processor's nearest cache.
const batch_size = 256

// Returns the checked color with the largest difference. To save time, it may instead return any
// whose difference is over `give_up_over`.
pub fn worst_color(stack: [Table], lut: Table, give_up_over: F64) -> Comparison {
  var worst = worst_in_batch(stack, lut, :grays, 0)
  for set in checked_colors(stack, lut.size) {
    var start: Size = 0
    while start < set.count() {
      found = worst_in_batch(stack, lut, set, start)
      if found.difference > give_up_over { return found }
      if found.difference > worst.difference { worst = found }
      start += batch_size
    }
  }

  worst
}

fn worst_in_batch(stack: [Table], lut: Table, set: ColorSet, start: Size) -> Comparison {
  proved require start < set.count()

  colors = List.filled_by(min(batch_size, set.count() - start), i => set.color(start + i))
  var from_stack = copy colors, from_table = copy colors
  map_through(stack, edit from_stack)
  map_colors(lut, edit from_table)

  var at: Size = 0, most = difference(from_stack[0], from_table[0])
  for i in 1..colors.size {
    found = difference(from_stack[i], from_table[i])
    if found > most { (at, most) = (i, found) }
  }

  Comparison {
    color: colors[at],
    from_stack: from_stack[at],
    from_table: from_table[at],
    difference: most,
  }
}
