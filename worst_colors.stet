// Finds the color on which one table strays furthest from a stack.

part proofs/worst_colors

import ./color_sets { ColorSet }
import ./color_sets_spec { is_12_bit_gray, is_checked }
import ./colors as rgb { Comparison, Rgb, difference }
import ./interpolation { batch_size, map_color, map_colors }
import ./stacks { map_through, through }
import ./tables { Table, TableSize }

// Returns the colors on which a table of this size is checked:
// - Scattered ones, so that a coarse table doesn't pass for lack of places to look.
// - The grays, where an error is easiest to see.
// - Its own grid points, and the middle of every edge of every tetrahedron, which is where it
//   strays furthest from a smooth look.
// - A grid the size of each table in the stack. That's where the first table has its sharp corners,
//   and where a later one has them if the tables before it move colors only a little.
pub fn checked_colors(stack: [Table], size: TableSize) -> List<ColorSet> {
  claim result.has(:scattered) and result.has(:grays) and result.has(:grid(2 * size - 1))
  claim every lut in stack { result.has(:grid(lut.size)) }
  claim every set in result {
    set is :scattered
      or set is :grays
      or set == :grid(2 * size - 1)
      or any lut in stack { set == :grid(lut.size) }
  }

  var sets: List<ColorSet> = [:scattered, :grays, :grid(2 * size - 1)]
  for lut in stack { sets.push_unique(:grid(lut.size)) }
  sets
}

pub spec fn comparison_at(stack: [Table], lut: Table, color: Rgb) -> Comparison {
  (from_stack, from_table) = (through(stack, color), map_color(lut, color))
  Comparison { color, from_stack, from_table, difference: difference(from_stack, from_table) }
}

// Whether the table is within `limit` of the stack on every checked color.
pub spec fn keeps_look(stack: [Table], lut: Table, limit: F64) -> Bool {
  every color: Rgb {
    if is_checked(stack, lut.size, color) { comparison_at(stack, lut, color).difference <= limit }
  }
}

// Whether the table is within `limit` of the stack on every checked gray.
pub spec fn keeps_grays(stack: [Table], lut: Table, limit: F64) -> Bool {
  every color: Rgb {
    if is_12_bit_gray(color) { comparison_at(stack, lut, color).difference <= limit }
  }
}

// Whether a comparison is that of a checked gray, all its numbers are right, and no gray is worse.
pub spec fn is_worst_gray(stack: [Table], lut: Table, found: Comparison) -> Bool {
  is_12_bit_gray(found.color)
    and identical(found, comparison_at(stack, lut, found.color))
    and keeps_grays(stack, lut, found.difference)
}

// Whether the table is within `limit` of the stack on a part of one set.
spec fn is_within(
  stack: [Table],
  lut: Table,
  set: ColorSet,
  from: Int,
  to: Int,
  limit: F64,
) -> Bool {
  every i in 0..set.count() {
    if from <= i < to { comparison_at(stack, lut, set.color(i)).difference <= limit }
  }
}

// Whether a comparison is that of a checked color, and all its numbers are right.
pub spec fn is_genuine(stack: [Table], lut: Table, found: Comparison) -> Bool {
  is_checked(stack, lut.size, found.color)
    and identical(found, comparison_at(stack, lut, found.color))
}

spec fn is_from(stack: [Table], lut: Table, set: ColorSet, found: Comparison) -> Bool {
  any i in 0..set.count() { identical(found, comparison_at(stack, lut, set.color(i))) }
}

// Returns the checked color with the largest difference. To save time, it may instead return any
// whose difference is over `give_up_over`.
pub fn worst_color(stack: [Table], lut: Table, give_up_over: F64) -> Comparison {
  proved require stack.size > 0

  claim result.difference >= 0.0 and is_genuine(stack, lut, result)
  claim result.difference > give_up_over or keeps_look(stack, lut, result.difference)

  sets = checked_colors(stack, lut.size)
  var worst = worst_in_batch(stack, lut, :grays, 0)
  for done, set in sets {
    invariant worst.difference >= 0.0 and is_genuine(stack, lut, worst)
    invariant every earlier in sets[..done] {
      is_within(stack, lut, earlier, 0, earlier.count(), worst.difference)
    }

    found = worst_in_set(stack, lut, set, give_up_over)
    proof member_is_genuine(stack, lut, set, found)  // A set holds only checked colors.
    if found.difference > give_up_over { return found }
    if found.difference > worst.difference { worst = found }
  }

  proof sets_cover_all(stack, lut, sets, worst.difference)
  worst
}

// Returns the checked gray with the largest difference.
pub fn worst_of_grays(stack: [Table], lut: Table) -> Comparison {
  proved require stack.size > 0

  claim result.difference >= 0.0 and is_worst_gray(stack, lut, result)

  worst_in_set(stack, lut, :grays, give_up_over: F64.infinity())
}

fn worst_in_set(stack: [Table], lut: Table, set: ColorSet, give_up_over: F64) -> Comparison {
  proved require stack.size > 0

  claim result.difference >= 0.0 and is_from(stack, lut, set, result)
  claim result.difference > give_up_over
    or is_within(stack, lut, set, 0, set.count(), result.difference)

  var worst = worst_in_batch(stack, lut, set, 0), start: Size = batch_size
  while start < set.count() and not (worst.difference > give_up_over) {
    invariant worst.difference >= 0.0 and is_from(stack, lut, set, worst)
    invariant is_within(stack, lut, set, 0, start, worst.difference)

    found = worst_in_batch(stack, lut, set, start)
    if found.difference > worst.difference { worst = found }
    start += batch_size
  }

  worst
}

fn worst_in_batch(stack: [Table], lut: Table, set: ColorSet, start: Size) -> Comparison {
  proved require stack.size > 0, start < set.count()

  claim result.difference >= 0.0 and is_from(stack, lut, set, result)
  claim is_within(stack, lut, set, start, start + batch_size, result.difference)

  colors = List.filled_by(min(batch_size, set.count() - start), i => set.color(start + i))
  var from_stack = copy colors, from_table = copy colors
  map_through(stack, edit from_stack)
  map_colors(lut, edit from_table)

  prove every j in 0..colors.size {
    identical(from_stack[j], through(stack, set.color(start + j)))
      and identical(from_table[j], map_color(lut, set.color(start + j)))
  }

  prove every j in 0..colors.size { difference(from_stack[j], from_table[j]) >= 0.0 }
  var at: Size = 0, most = difference(from_stack[0], from_table[0])
  for i in 1..colors.size {
    invariant at < colors.size and identical(most, difference(from_stack[at], from_table[at]))
    invariant every j in 0..i { difference(from_stack[j], from_table[j]) <= most }

    found = difference(from_stack[i], from_table[i])
    if found > most { (at, most) = (i, found) }
  }

  prove every i in start..start + colors.size {
    identical(
      comparison_at(stack, lut, set.color(i)).difference,
      difference(from_stack[i - start], from_table[i - start]),
    )
  }

  Comparison {
    color: colors[at],
    from_stack: from_stack[at],
    from_table: from_table[at],
    difference: most,
  }
}
