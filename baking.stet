// Bakes a stack into the smallest table that keeps its look.

part proofs/baking

import ./colors { Comparison, Rgb }
import ./interpolation { map_color }
import ./refusals { Refusal, check_stack_and_tolerance, is_wrong, largest_of }
import ./stacks { flatten, has_neutral_grays, is_flattened }
import ./tables { Table, TableSize }
import ./worst_colors { comparison_at, is_genuine, keeps_look, worst_color }

// A table that's within the tolerance, and the checked color on which it does worst.
pub data Baked { lut: Table, worst: Comparison }

// The largest allowed size, which wasn't good enough, and the checked color on which it does worst.
pub data Miss { size: TableSize, worst: Comparison }

Miss is Shown {
  fn text(self) -> Text { @message() }
}

// Returns the miss as a sentence for the colorist.
export fn Miss.message(self) -> Text {
  (color, off_by) = (@worst.color, @worst.difference)
  "no allowed size is good enough: at size {@size}, the color {color} is off by {off_by}"
}

// Returns the smallest table, of the allowed `sizes`, on which no channel of any checked color is
// more than `tolerance` from what the stack gives. The stack's first table applies first, and the
// sizes may be in any order.
export fn bake(stack: [Table], sizes: [Int], tolerance: F64) -> Baked fails Refusal | Miss {
  spec makes_sense = stack.size > 0
    and tolerance >= 0.0
    and sizes.size > 0
    and every size in sizes { 2 <= size <= 256 }

  claim terminates

  // It succeeds exactly when an allowed size is good enough, and then no smaller one is.
  claim succeeds == (makes_sense and any size in sizes { is_enough(stack, size, tolerance) })
  claim if succeeds {
    sizes.has(result.lut.size) and keeps_look(stack, result.lut, tolerance)
  }

  claim if succeeds {
    every size in sizes {
      if size < result.lut.size { not is_enough(stack, size, tolerance) }
    }
  }

  // A lone table is never refused or made larger if its own size is allowed. The claims above judge
  // a size by `flatten`, so they would still hold if that lost something.
  claim if makes_sense and stack.size == 1 and sizes.has(stack[0].size) {
    succeeds and result.lut.size <= stack[0].size
  } by {
    fits_own_size(stack, tolerance)
  }

  claim if succeeds { is_flattened(stack, result.lut) }
  claim if succeeds and has_neutral_grays(stack) { result.lut.has_neutral_grays() }

  // The color that it reports is the worst.
  claim if succeeds { is_worst(stack, result.lut, result.worst) }
  claim if fails Miss(miss) {
    stack.size > 0
      and sizes.max() == miss.size
      and miss.worst.difference > tolerance
      and is_worst(stack, flatten(stack, miss.size), miss.worst)
  }

  // A bad argument is always refused, and never reported as a miss.
  claim makes_sense == (succeeds or fails Miss(_))

  // A refusal names an argument that really is wrong.
  claim if fails Refusal(reason) { is_wrong(reason, stack, sizes, tolerance) }

  check_stack_and_tolerance(stack, tolerance)
  largest = largest_of(sizes)

  // A larger table can be worse, if its grid misses a corner in the look that a smaller one's hits.
  // So the sizes are tried in order, and not by a binary search.
  for size in tables.min_size..largest {
    // Every allowed size that has been passed over fell short.
    invariant every smaller in sizes {
      if smaller < size { not is_enough(stack, smaller, tolerance) }
    }

    if not sizes.has(size) { continue }
    lut = flatten(stack, size)
    worst = worst_color(stack, lut, give_up_over: tolerance)
    if worst.difference <= tolerance { return Baked { lut, worst } }
  }

  // This one is checked to the end, since its worst color is reported either way.
  lut = flatten(stack, largest)
  worst = worst_color(stack, lut, give_up_over: F64.infinity())
  if worst.difference <= tolerance { return Baked { lut, worst } }
  fail Miss { size: largest, worst }
}

spec fn is_enough(stack: [Table], size: Int, tolerance: F64) -> Bool {
  stack.size > 0 and 2 <= size <= 256 and keeps_look(stack, flatten(stack, size), tolerance)
}

spec fn is_worst(stack: [Table], lut: Table, worst: Comparison) -> Bool {
  is_genuine(stack, lut, worst) and keeps_look(stack, lut, worst.difference)
}
