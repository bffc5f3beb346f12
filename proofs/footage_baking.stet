// The counting behind an allowance, and the proof that a lone table is good enough at its own size.

part of footage_baking

proof fn judge_by_reports(
  stack: [Table],
  lut: Table,
  footage: Footage,
  tolerance: F64,
  reports: [FrameReport],
) {
  require are_reports(stack, lut, footage.frames, tolerance, reports)

  claim every i, report in reports {
    suits_frame(stack, lut, footage.frames[i], tolerance, footage.allowance)
      == footage.allows(i, report.over)
  }
}

proof fn fits_own_size(stack: [Table], footage: [Frame], tolerance: F64, allowance: Int) {
  require stack.size == 1, tolerance >= 0.0, allowance >= 0

  claim is_enough(stack, stack[0].size, footage, tolerance, allowance)

  baking.matches_at_own_size(stack, tolerance)
  lut = flatten(stack, stack[0].size)
  prove every frame in footage { pixels_over(stack, lut, frame, tolerance) == 0 } by {
    matches_on_frame(stack, lut, frame, tolerance)
    counts_none(stack, lut, frame, tolerance)
  }
}

// A table that maps every color as a lone one does also matches it on a frame of any layout.
proof fn matches_on_frame(stack: [Table], lut: Table, frame: Frame, tolerance: F64) {
  require stack.size == 1, tolerance >= 0.0
  require every color: Rgb { identical(map_color(lut, color), map_color(stack[0], color)) }

  claim has_none_over(stack, lut, frame, tolerance)

  prove every i in 0..pixels_in(frame) {
    comparing_spec.at_pixel(stack, lut, frame, i).difference <= tolerance
  } by {
    found = comparing_spec.at_pixel(stack, lut, frame, i)
    prove identical(found.from_stack, found.from_table)
    baking.differs_by_nothing(found.from_stack)
  }
}

proof fn none_are_over(stack: [Table], lut: Table, footage: [Frame], tolerance: F64) {
  require stack.size > 0, tolerance >= 0.0, suits(stack, lut, footage, tolerance, 0)

  claim every frame in footage { has_none_over(stack, lut, frame, tolerance) } by {
    counts_none(stack, lut, frame, tolerance)
  }
}

proof fn counts_none(stack: [Table], lut: Table, frame: Frame, tolerance: F64) {
  require stack.size > 0, tolerance >= 0.0

  claim (pixels_over(stack, lut, frame, tolerance) == 0)
    == has_none_over(stack, lut, frame, tolerance)

  prove every i in 0..pixels_in(frame) {
    range_list(0, pixels_in(frame))[i] == i
      and comparing_spec.at_pixel(stack, lut, frame, i).difference >= 0.0
  }
}
