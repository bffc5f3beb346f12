// Why a table is judged by a frame's visible pixels alone.

part of padding

proof fn enough_for_both(stack: [Table], bare: [Frame], padded: [Frame], allowance: Int) {
  require are_alike(bare, padded)

  claim every size: Int {
    every tolerance: F64 {
      if tolerance >= 0.0 {
        is_enough(stack, size, bare, tolerance, allowance)
          == is_enough(stack, size, padded, tolerance, allowance)
      }
    }
  }

  if stack.size > 0 { suits_both(stack, bare, padded, allowance) }
}

proof fn suits_both(stack: [Table], bare: [Frame], padded: [Frame], allowance: Int) {
  require stack.size > 0, are_alike(bare, padded)

  claim every lut: Table {
    every tolerance: F64 {
      if tolerance >= 0.0 {
        suits(stack, lut, bare, tolerance, allowance)
          == suits(stack, lut, padded, tolerance, allowance)
      }
    }
  } by {
    prove every i in 0..bare.size {
      suits_frame(stack, lut, bare[i], tolerance, allowance)
        == suits_frame(stack, lut, padded[i], tolerance, allowance)
    } by {
      suits_both_frames(stack, lut, bare[i], padded[i], tolerance, allowance)
    }
  }
}

proof fn suits_both_frames(
  stack: [Table],
  lut: Table,
  a: Frame,
  b: Frame,
  tolerance: F64,
  allowance: Int,
) {
  require stack.size > 0, tolerance >= 0.0, looks_same(a, b)

  claim suits_frame(stack, lut, a, tolerance, allowance)
    == suits_frame(stack, lut, b, tolerance, allowance)

  if a.layout is :premultiplied {
    counts_only_visible(stack, lut, a, tolerance, pixels_in(a))
    counts_only_visible(stack, lut, b, tolerance, pixels_in(b))
  }
}

spec fn off_by(stack: [Table], lut: Table, one: Pixel) -> F64 {
  from_stack = applied_in_turn(stack, :premultiplied, one.color, one.alpha)
  difference(from_stack, applied(lut, :premultiplied, one.color, one.alpha))
}

proof fn counts_only_visible(stack: [Table], lut: Table, frame: Frame, tolerance: F64, end: Int) {
  require stack.size > 0, tolerance >= 0.0, frame.layout is :premultiplied, end >= 0

  claim range_list(0, end).count(i => is_visible(frame, i)) == visible_pixels(frame, end).size
  claim range_list(0, end).count(i => at_pixel(stack, lut, frame, i).difference > tolerance)
    == visible_pixels(frame, end).count(one => off_by(stack, lut, one) > tolerance)

  if end > 0 {
    counts_only_visible(stack, lut, frame, tolerance, end - 1)
    at = (end - 1) * 4
    last = Pixel { color: pixel(frame.numbers, at), alpha: alpha_at(frame.numbers, at) }
    prove identical(at_pixel(stack, lut, frame, end - 1).difference, off_by(stack, lut, last))
    if not is_visible(frame, end - 1) { clear_is_exact(stack, lut, last) }
  }
}

// A clear pixel is black through both the stack and the table.
proof fn clear_is_exact(stack: [Table], lut: Table, one: Pixel) {
  require stack.size > 0, is_clear(one.alpha)

  claim off_by(stack, lut, one) == 0.0
}
