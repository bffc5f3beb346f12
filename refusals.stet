// The checks on a stack, a tolerance and the allowed sizes, which comparing and both bakes share.

import ./tables { Table, TableSize }

// Which argument was bad. This says nothing about the look, as a miss does.
pub type Refusal = empty_stack | no_sizes | bad_size(Int) | bad_tolerance(F64)

Refusal is Shown {
  fn text(self) -> Text { @message() }
}

// Returns the reason as a sentence for the colorist.
export fn Refusal.message(self) -> Text {
  match self {
    :empty_stack => "the stack has no tables"
    :no_sizes => "no sizes are allowed"
    :bad_size(size) => tables.Damage.bad_size(size).message()
    :bad_tolerance(tolerance) => "the tolerance has to be 0 or more, not {tolerance}"
  }
}

// Whether the argument that a bake's refusal names really is wrong.
pub spec fn is_wrong(reason: Refusal, stack: [Table], sizes: [Int], tolerance: F64) -> Bool {
  match reason {
    :empty_stack => stack.size == 0
    :no_sizes => sizes.size == 0
    :bad_size(size) => sizes.has(size) and not (2 <= size <= 256)
    :bad_tolerance(named) => identical(named, tolerance) and not (tolerance >= 0.0)
  }
}

pub fn check_stack_and_tolerance(stack: [Table], tolerance: F64) fails Refusal {
  if stack.is_empty() { fail :empty_stack }
  if tolerance.is_nan() or tolerance < 0.0 { fail :bad_tolerance(tolerance) }
}

// Checks the allowed sizes, and returns the largest.
pub fn largest_of(sizes: [Int]) -> TableSize fails Refusal {
  claim succeeds == (sizes.size > 0 and every size in sizes { 2 <= size <= 256 })
  claim if succeeds {
    sizes.has(result) and every size in sizes { size <= result }
  }

  claim succeeds or fails :no_sizes or fails :bad_size(_)
  claim if fails :no_sizes { sizes.size == 0 }
  claim if fails :bad_size(size) { sizes.has(size) and not (2 <= size <= 256) }

  if sizes.is_empty() { fail :no_sizes }
  var largest: TableSize = tables.min_size
  for done, size in sizes {
    invariant if done == 0 { largest == 2 } else { sizes.has(largest) }

    largest = max(largest, TableSize.of(size) else fail :bad_size(size))
  }

  largest
}
