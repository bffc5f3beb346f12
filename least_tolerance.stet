// Finds the least tolerance at which a table that fell short would have been good enough.

part proofs/least_tolerance

import ./colors { Comparison }
import ./comparing { FrameReport, scan }
import ./comparing_spec { are_reports, pixels_over }
import ./footage { Footage }
import ./footage_baking_spec { suits, suits_frame }
import ./frames { Frame }
import ./tables { Table }
import ./worst_colors { is_worst_gray }

// Returns the least tolerance that would do, given the reports and the worst gray at `tolerance`.
pub fn least_for_footage(
  stack: [Table],
  lut: Table,
  footage: Footage,
  tolerance: F64,
  reports: [FrameReport],
  worst_gray: Comparison,
) -> F64 {
  proved require stack.size > 0, tolerance >= 0.0
  proved require are_reports(stack, lut, footage.frames, tolerance, reports)
  proved require worst_gray.difference >= 0.0, is_worst_gray(stack, lut, worst_gray)
  proved require not suits(stack, lut, footage.frames, tolerance, footage.allowance)

  claim result > tolerance
  claim every other: F64 {
    suits(stack, lut, footage.frames, other, footage.allowance) == (other >= result)
  }

  proof every_frame_gets_easier(stack, lut, footage.frames, tolerance)
  var least = max(tolerance, worst_gray.difference)
  for i, report in reports {
    invariant least >= tolerance
    invariant every other: F64 {
      if other >= tolerance {
        suits(stack, lut, footage.frames[..i], other, footage.allowance) == (other >= least)
      }
    }

    // A frame that's good enough stays so at a larger tolerance, so only the others are read again.
    if not footage.allows(i, report.over) {
      least = least_for_frame(stack, lut, footage, i, from: least)
    }
  }

  least
}

// Returns the least tolerance, of `from` or more, at which a frame is within the allowance.
fn least_for_frame(stack: [Table], lut: Table, footage: Footage, position: Size, from: F64) -> F64 {
  proved require stack.size > 0, position < footage.frames.size, from >= 0.0

  claim result >= from
  claim every other: F64 {
    if other >= from {
      suits_frame(stack, lut, footage.frames[position], other, footage.allowance)
        == (other >= result)
    }
  }

  frame = footage.frames[position]
  all = scan(stack, lut, frame, from, give_up_over: frame.pixel_count(), with_differences: true)
  least_limit(all.differences, footage.most_over[position], from)
}

// Returns the least limit, of `from` or more, that no more than `allowed` differences are over.
fn least_limit(take differences: List<F64>, allowed: Size, from: F64) -> F64 {
  proved require from >= 0.0

  claim result >= from
  claim every limit: F64 {
    if limit >= from {
      (count_over(old differences, limit) <= allowed) == (limit >= result)
    }
  }

  var over = differences
  over.retain(found => found > from)
  if over.size <= allowed { return from }

  spec unsorted = over
  over.sort()
  proof sorted_gives_limit(unsorted, over, allowed)
  over[over.size - 1 - allowed]
}
