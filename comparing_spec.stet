// What a frame's report has to say. Only claims use this. It reads a pixel as the claims on `apply`
// do, and shares no counting with comparing.stet.

import ./colors { Comparison, Rgb, difference }
import ./comparing { FrameReport }
import ./frames { Frame, Layout }
import ./frames_spec { alpha_at, pixel, pixels_in, visible_in, width_of }
import ./pixels_spec { applied }
import ./stacks { through }
import ./tables { Table }

// The color that a pixel has once each table has been applied to it in turn.
pub spec fn applied_in_turn(stack: [Table], layout: Layout, color: Rgb, alpha: F32) -> Rgb {
  claim if stack.size > 0 { result.is_finite() }
  claim if layout is not :premultiplied { identical(result, through(stack, color)) }

  last = stack.last() else return color
  applied(last, layout, applied_in_turn(stack[..stack.size - 1], layout, color, alpha), alpha)
}

pub spec fn at_pixel(stack: [Table], lut: Table, frame: Frame, position: Int) -> Comparison {
  at = position * width_of(frame.layout)
  (color, alpha) = (pixel(frame.numbers, at), alpha_at(frame.numbers, at))
  from_stack = applied_in_turn(stack, frame.layout, color, alpha)
  from_table = applied(lut, frame.layout, color, alpha)
  Comparison { color, from_stack, from_table, difference: difference(from_stack, from_table) }
}

// Whether `differences` has that of every pixel, in order.
pub spec fn are_differences(stack: [Table], lut: Table, frame: Frame, differences: [F64]) -> Bool {
  differences.size == pixels_in(frame) and every i, found in differences {
    identical(found, at_pixel(stack, lut, frame, i).difference)
  }
}

pub spec fn pixels_over(stack: [Table], lut: Table, frame: Frame, tolerance: F64) -> Int {
  range_list(0, pixels_in(frame)).count(i => at_pixel(stack, lut, frame, i).difference > tolerance)
}

pub spec fn has_none_over(stack: [Table], lut: Table, frame: Frame, tolerance: F64) -> Bool {
  every i in 0..pixels_in(frame) { at_pixel(stack, lut, frame, i).difference <= tolerance }
}

// Whether the counts are right, and the worst pixel is the first of those that differ most.
pub spec fn is_report(
  stack: [Table],
  lut: Table,
  frame: Frame,
  tolerance: F64,
  report: FrameReport,
) -> Bool {
  report.pixels == pixels_in(frame)
    and report.visible == visible_in(frame)
    and report.over == pixels_over(stack, lut, frame, tolerance)
    and 0 <= report.worst_position < report.pixels
    and identical(report.worst, at_pixel(stack, lut, frame, report.worst_position))
    and every i in 0..report.pixels {
      found = at_pixel(stack, lut, frame, i).difference
      if i < report.worst_position {
        found < report.worst.difference
      } else {
        found <= report.worst.difference
      }
    }
}

pub spec fn are_reports(
  stack: [Table],
  lut: Table,
  footage: [Frame],
  tolerance: F64,
  reports: [FrameReport],
) -> Bool {
  reports.size == footage.size
    and every i, report in reports { is_report(stack, lut, footage[i], tolerance, report) }
}
