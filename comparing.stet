// Compares a single table with a stack on the pixels of one frame.

part proofs/comparing

import ./colors { Comparison, Rgb, difference }
import ./comparing_spec { applied_in_turn, are_differences, at_pixel, is_report, pixels_over }
import ./frames { Frame, FrameFault }
import ./frames_spec { alpha_at, has_fault, is_sound, pixels_in, visible_before, width_of }
import ./interpolation { batch_size }
import ./pixels { map_batch }
import ./refusals { Refusal, check_stack_and_tolerance }
import ./tables { Table }

// How many pixels a frame has, how many are visible, how many are over the tolerance, and the first
// that differs most. Every pixel is visible but a clear, premultiplied one.
pub data FrameReport {
  pixels: Int,
  visible: Int,
  over: Int,
  worst_position: Int,
  worst: Comparison,
}

// A report, and each pixel's difference in order. That list is empty unless it was asked for.
pub data Compared { report: FrameReport, differences: List<F64> }

// Reports how far `lut` is from the stack on a frame. A pixel is over if any of its channels is
// more than `tolerance` from what the stack gives.
export fn compare(
  stack: [Table],
  lut: Table,
  frame: Frame,
  tolerance: F64,
  with_differences: Bool,
) -> Compared fails Refusal | FrameFault {
  claim terminates
  claim succeeds == (stack.size > 0 and tolerance >= 0.0 and is_sound(frame))
  claim if succeeds { is_report(stack, lut, frame, tolerance, result.report) }
  claim if succeeds and with_differences { are_differences(stack, lut, frame, result.differences) }
  claim if succeeds and not with_differences { result.differences.size == 0 }

  // A refusal names an argument that really is wrong.
  claim if fails FrameFault(fault) { has_fault(frame, fault) }
  claim if fails Refusal(reason) {
    reason is :empty_stack and stack.size == 0
      or reason is :bad_tolerance(named) and identical(named, tolerance) and not (tolerance >= 0.0)
  }

  check_stack_and_tolerance(stack, tolerance)
  if frame.fault() is some(fault) { fail fault }
  scan(stack, lut, frame, tolerance, give_up_over: frame.pixel_count(), with_differences)
}

// Compares a frame that has been checked. To save time, it may stop once more than `give_up_over`
// pixels are over, and then only that much of its answer is true.
pub fn scan(
  stack: [Table],
  lut: Table,
  frame: Frame,
  tolerance: F64,
  give_up_over: Size,
  with_differences: Bool = false,
) -> Compared {
  proved require stack.size > 0, is_sound(frame)

  spec is_whole = pixels_over(stack, lut, frame, tolerance) <= give_up_over

  claim is_whole == (result.report.over <= give_up_over)
  claim if is_whole { is_report(stack, lut, frame, tolerance, result.report) }
  claim if is_whole and with_differences { are_differences(stack, lut, frame, result.differences) }
  claim if not with_differences { result.differences.size == 0 }

  total = frame.pixel_count()
  var differences = List<F64>()
  if with_differences { differences.reserve(total) }

  var done: Size = 0, visible: Size = 0, over: Size = 0, worst_position: Size = 0, most = 0.0
  while done < total and over <= give_up_over {
    // The counts, the worst pixel and the differences are right for the pixels that are done.
    invariant is_worst_before(stack, lut, frame, done, worst_position, most)
    invariant done <= total and over == over_before(stack, lut, frame, tolerance, done)
    invariant visible == visible_before(frame, done)
    invariant differences.size == if with_differences { done } else { 0 }
    invariant every i, found in differences {
      identical(found, at_pixel(stack, lut, frame, i).difference)
    }

    batch = batch_differences(stack, lut, frame, done)
    for i, found in batch {
      invariant over == over_before(stack, lut, frame, tolerance, done + i)
      invariant is_worst_before(stack, lut, frame, done + i, worst_position, most)

      if found > tolerance { over += 1 }
      if found > most { (worst_position, most) = (done + i, found) }
    }

    if with_differences { differences.extend(batch) }
    visible += frame.visible_between(done, done + batch.size)
    done += batch.size
  }

  worst = compare_pixel(stack, lut, frame, worst_position)
  report = FrameReport { pixels: total, visible, over, worst_position, worst }
  Compared { report, differences }
}

fn batch_differences(stack: [Table], lut: Table, frame: Frame, start: Size) -> List<F64> {
  proved require stack.size > 0, start < pixels_in(frame)

  claim result.size == min(batch_size, pixels_in(frame) - start)
  claim every i, found in result {
    found >= 0.0 and identical(found, at_pixel(stack, lut, frame, start + i).difference)
  }

  count = min(batch_size, frame.pixel_count() - start)
  (from_stack, from_table) = map_both_ways(stack, lut, frame, start, count)
  List.filled_by(count, i => difference(from_stack[i], from_table[i]))
}

fn compare_pixel(stack: [Table], lut: Table, frame: Frame, position: Size) -> Comparison {
  proved require position < pixels_in(frame)

  claim identical(result, at_pixel(stack, lut, frame, position))

  (stacked, single) = map_both_ways(stack, lut, frame, position, 1)
  (color, from_stack, from_table) = (frame.color(position), stacked[0], single[0])
  Comparison { color, from_stack, from_table, difference: difference(from_stack, from_table) }
}

// Returns what the stack makes of `count` pixels, and what the table does.
fn map_both_ways(
  stack: [Table],
  lut: Table,
  frame: Frame,
  start: Size,
  count: Size,
) -> (List<Rgb>, List<Rgb>) {
  proved require count <= batch_size, start + count <= pixels_in(frame)

  claim result.0.size == count and result.1.size == count
  claim every i in 0..count {
    wanted = at_pixel(stack, lut, frame, start + i)
    identical(result.0[i], wanted.from_stack) and identical(result.1[i], wanted.from_table)
  }

  var from_stack = List.filled_by(count, i => frame.color(start + i))
  var from_table = copy from_stack
  multipliers = frame.multipliers(start, count)

  // The tables are taken one at a time, so the rounding is that of applying them.
  for done, step in stack {
    invariant from_stack.size == count and every i, color in from_stack {
      alpha = alpha_at(frame.numbers, (start + i) * width_of(frame.layout))
      identical(color, applied_in_turn(stack[..done], frame.layout, from_table[i], alpha))
    }

    map_batch(step, edit from_stack, multipliers)
  }

  map_batch(lut, edit from_table, multipliers)
  (from_stack, from_table)
}
