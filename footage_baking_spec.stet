// When a table suits some footage, and what a miss has to say. Only claims use this, and it shares
// no arithmetic with footage.stet.

import ./comparing_spec { are_reports, pixels_over }
import ./footage_baking { FootageMiss }
import ./frames { Frame }
import ./frames_spec { visible_in }
import ./stacks { flatten }
import ./tables { Table }
import ./worst_colors { is_worst_gray, keeps_grays }

pub spec fn suits_frame(
  stack: [Table],
  lut: Table,
  frame: Frame,
  tolerance: F64,
  allowance: Int,
) -> Bool {
  pixels_over(stack, lut, frame, tolerance) * 1_000_000 <= allowance * visible_in(frame)
}

// Whether each frame by itself is within the allowance, and every checked gray within the
// tolerance.
pub spec fn suits(
  stack: [Table],
  lut: Table,
  frames: [Frame],
  tolerance: F64,
  allowance: Int,
) -> Bool {
  keeps_grays(stack, lut, tolerance)
    and every frame in frames { suits_frame(stack, lut, frame, tolerance, allowance) }
}

// Whether the table that a bake makes at this size suits the frames.
pub spec fn is_enough(
  stack: [Table],
  size: Int,
  frames: [Frame],
  tolerance: F64,
  allowance: Int,
) -> Bool {
  stack.size > 0
    and 2 <= size <= 256
    and suits(stack, flatten(stack, size), frames, tolerance, allowance)
}

// Whether a miss's reports are true of its size, and it blames the first thing that falls short.
pub spec fn is_true_miss(
  stack: [Table],
  frames: [Frame],
  tolerance: F64,
  allowance: Int,
  miss: FootageMiss,
) -> Bool {
  if stack.size == 0 { return false }
  lut = flatten(stack, miss.size)
  are_reports(stack, lut, frames, tolerance, miss.reports)
    and is_worst_gray(stack, lut, miss.worst_gray)
    and miss.short_frame
      == frames.find_where(frame => not suits_frame(stack, lut, frame, tolerance, allowance))
    and (miss.short_frame is not none or miss.worst_gray.difference > tolerance)
}
