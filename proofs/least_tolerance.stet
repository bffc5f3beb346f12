// The counting behind the least tolerance.

part of least_tolerance

// Whether a larger tolerance than this has no more pixels over, and a smaller one no fewer.
spec fn gets_easier(stack: [Table], lut: Table, frame: Frame, tolerance: F64) -> Bool {
  here = pixels_over(stack, lut, frame, tolerance)
  every other: F64 {
    there = pixels_over(stack, lut, frame, other)
    if other >= tolerance {
      there <= here
    } else if other < tolerance {
      there >= here
    } else {
      true
    }
  }
}

proof fn every_frame_gets_easier(stack: [Table], lut: Table, footage: [Frame], tolerance: F64) {
  claim every frame in footage { gets_easier(stack, lut, frame, tolerance) }
}

spec fn count_over(differences: [F64], limit: F64) -> Int {
  differences.count(found => found > limit)
}

// No more than `allowed` differences are over a limit just if it reaches the next largest.
proof fn sorted_gives_limit(unsorted: [F64], sorted: [F64], allowed: Int) {
  require 0 <= allowed < sorted.size, is_permutation(sorted, unsorted)
  require every j in 0..sorted.size {
    every i in 0..j + 1 { sorted[i] <= sorted[j] }
  }

  spec at = sorted.size - 1 - allowed
  claim every limit: F64 {
    if limit >= 0.0 {
      (count_over(unsorted, limit) <= allowed) == (limit >= sorted[at])
    }
  } by {
    sorted_count(sorted, allowed, limit)
  }
}

proof fn sorted_count(sorted: [F64], allowed: Int, limit: F64) {
  require 0 <= allowed < sorted.size, limit >= 0.0
  require every j in 0..sorted.size {
    every i in 0..j + 1 { sorted[i] <= sorted[j] }
  }

  spec at = sorted.size - 1 - allowed
  claim (count_over(sorted, limit) <= allowed) == (limit >= sorted[at])

  count_join(sorted[..at], sorted[at..], found => found > limit)
  count_join(sorted[..at + 1], sorted[at + 1..], found => found > limit)
}
