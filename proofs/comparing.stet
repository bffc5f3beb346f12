// What a scan knows partway through a frame.

part of comparing

// How many of the pixels before `end` are over.
spec fn over_before(stack: [Table], lut: Table, frame: Frame, tolerance: F64, end: Int) -> Int {
  range_list(0, end).count(i => at_pixel(stack, lut, frame, i).difference > tolerance)
}

// Whether `position` is the first of the worst pixels before `end`, and differs by `most`.
spec fn is_worst_before(
  stack: [Table],
  lut: Table,
  frame: Frame,
  end: Int,
  position: Int,
  most: F64,
) -> Bool {
  if end == 0 { return position == 0 and most == 0.0 }
  0 <= position < end
    and most == at_pixel(stack, lut, frame, position).difference
    and every i in 0..end {
      found = at_pixel(stack, lut, frame, i).difference
      if i < position { found < most } else { found <= most }
    }
}
