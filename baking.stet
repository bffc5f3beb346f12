// Bakes a stack into the smallest table that keeps its look.

import ./comparing { Comparison, worst_color }
import ./stacks { flatten }
import ./tables { Table, TableSize }

// A table that's within the tolerance, and the checked color on which it does worst.
pub data Baked { lut: Table, worst: Comparison }

// The largest allowed size, which wasn't good enough, and the checked color on which it does worst.
pub data Miss { size: TableSize, worst: Comparison }

// Why there's no table. Only `no_size_is_enough` says anything about the look.
pub type BakeFailure =
  | empty_stack
  | no_sizes
  | bad_size(Int)
  | bad_tolerance(F64)
  | no_size_is_enough(Miss)

BakeFailure is Shown {
  fn text(self) -> Text { @message() }
}

// Returns the reason as a sentence for the colorist.
export fn BakeFailure.message(self) -> Text {
  match self {
    :empty_stack => "the stack has no tables"
    :no_sizes => "no sizes are allowed"
    :bad_size(size) => tables.Damage.bad_size(size).message()
    :bad_tolerance(tolerance) => "the tolerance has to be 0 or more, not {tolerance}"
    :no_size_is_enough(Miss { size, worst }) => {
      (color, off_by) = (worst.color, F32(worst.difference))
      "no allowed size is good enough: at size {size}, the color {color} is off by {off_by}"
    }
  }
}

// Returns the smallest table, of the allowed `sizes`, on which no channel of any checked color is
// more than `tolerance` from what the stack gives. The stack's first table applies first, and the
// sizes may be in any order.
export fn bake(stack: [Table], sizes: [Int], tolerance: F64) -> Baked fails BakeFailure {
  if stack.is_empty() { fail :empty_stack }
  if tolerance.is_nan() or tolerance < 0.0 { fail :bad_tolerance(tolerance) }
  largest = largest_of(sizes)

  // A larger table can be worse, if its grid misses a corner in the look that a smaller one's hits.
  // So the sizes are tried in order, and not by a binary search.
  for size in tables.min_size..largest {
    if not sizes.has(size) { continue }
    lut = flatten(stack, size)
    worst = worst_color(stack, lut, give_up_over: tolerance)
    if worst.difference <= tolerance { return Baked { lut, worst } }
  }

  // This one is checked to the end, since its worst color is reported either way.
  lut = flatten(stack, largest)
  worst = worst_color(stack, lut, give_up_over: F64.infinity())
  if worst.difference <= tolerance { return Baked { lut, worst } }
  fail :no_size_is_enough(Miss { size: largest, worst })
}

// Checks the allowed sizes, and returns the largest.
fn largest_of(sizes: [Int]) -> TableSize fails BakeFailure {
  if sizes.is_empty() { fail :no_sizes }
  var largest: TableSize = tables.min_size
  for size in sizes {
    largest = max(largest, TableSize.of(size) else fail :bad_size(size))
  }

  largest
}
