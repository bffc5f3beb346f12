// The counting behind an allowance, and behind the least tolerance.

part of footage_baking

proof fn judge_by_reports(
  stack: [Table],
  lut: Table,
  footage: Footage,
  tolerance: F64,
  reports: [FrameReport],
) {
  require are_reports(stack, lut, footage.frames, tolerance, reports)

  claim every i, report in reports {
    suits_frame(stack, lut, footage.frames[i], tolerance, footage.allowance)
      == footage.allows(i, report.over)
  }
}

proof fn fits_own_size(stack: [Table], footage: [Frame], tolerance: F64, allowance: Int) {
  require stack.size == 1, tolerance >= 0.0, allowance >= 0

  claim is_enough(stack, stack[0].size, footage, tolerance, allowance)

  baking.matches_at_own_size(stack, tolerance)
  lut = flatten(stack, stack[0].size)
  prove every frame in footage { pixels_over(stack, lut, frame, tolerance) == 0 } by {
    matches_on_frame(stack, lut, frame, tolerance)
    counts_none(stack, lut, frame, tolerance)
  }
}

// A table that maps every color as a lone one does also matches it on a frame of any layout.
proof fn matches_on_frame(stack: [Table], lut: Table, frame: Frame, tolerance: F64) {
  require stack.size == 1, tolerance >= 0.0
  require every color: Rgb { identical(map_color(lut, color), map_color(stack[0], color)) }

  claim has_none_over(stack, lut, frame, tolerance)

  prove every i in 0..pixels_in(frame) {
    reported.at_pixel(stack, lut, frame, i).difference <= tolerance
  } by {
    found = reported.at_pixel(stack, lut, frame, i)
    prove identical(found.from_stack, found.from_table)
    baking.differs_by_nothing(found.from_stack)
  }
}

proof fn none_are_over(stack: [Table], lut: Table, footage: [Frame], tolerance: F64) {
  require stack.size > 0, tolerance >= 0.0, suits(stack, lut, footage, tolerance, 0)

  claim every frame in footage { has_none_over(stack, lut, frame, tolerance) } by {
    counts_none(stack, lut, frame, tolerance)
  }
}

proof fn counts_none(stack: [Table], lut: Table, frame: Frame, tolerance: F64) {
  require stack.size > 0, tolerance >= 0.0

  claim (pixels_over(stack, lut, frame, tolerance) == 0)
    == has_none_over(stack, lut, frame, tolerance)

  prove every i in 0..pixels_in(frame) {
    range_list(0, pixels_in(frame))[i] == i
      and reported.at_pixel(stack, lut, frame, i).difference >= 0.0
  }
}

// Whether a larger tolerance than this has no more pixels over, and a smaller one no fewer.
spec fn gets_easier(stack: [Table], lut: Table, frame: Frame, tolerance: F64) -> Bool {
  here = pixels_over(stack, lut, frame, tolerance)
  every other: F64 {
    there = pixels_over(stack, lut, frame, other)
    if other >= tolerance {
      there <= here
    } else if other < tolerance {
      there >= here
    } else {
      true
    }
  }
}

proof fn every_frame_gets_easier(stack: [Table], lut: Table, footage: [Frame], tolerance: F64) {
  claim every frame in footage { gets_easier(stack, lut, frame, tolerance) }
}

spec fn count_over(differences: [F64], limit: F64) -> Int {
  differences.count(found => found > limit)
}

// No more than `allowed` differences are over a limit just if it reaches the next largest.
proof fn sorted_gives_limit(unsorted: [F64], sorted: [F64], allowed: Int) {
  require 0 <= allowed < sorted.size, is_permutation(sorted, unsorted)
  require every j in 0..sorted.size {
    every i in 0..j + 1 { sorted[i] <= sorted[j] }
  }

  spec at = sorted.size - 1 - allowed
  claim every limit: F64 {
    if limit >= 0.0 {
      (count_over(unsorted, limit) <= allowed) == (limit >= sorted[at])
    }
  } by {
    sorted_count(sorted, allowed, limit)
  }
}

proof fn sorted_count(sorted: [F64], allowed: Int, limit: F64) {
  require 0 <= allowed < sorted.size, limit >= 0.0
  require every j in 0..sorted.size {
    every i in 0..j + 1 { sorted[i] <= sorted[j] }
  }

  spec at = sorted.size - 1 - allowed
  claim (count_over(sorted, limit) <= allowed) == (limit >= sorted[at])

  count_join(sorted[..at], sorted[at..], found => found > limit)
  count_join(sorted[..at + 1], sorted[at + 1..], found => found > limit)
}
