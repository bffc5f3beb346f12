// Bakes a stack into the smallest table that's good enough on the colorist's own frames.

part proofs/footage_baking

import ./baking
import ./colors { Comparison, Rgb }
import ./comparing { FrameReport, scan }
import ./comparing_spec { are_reports, has_none_over, is_report, pixels_over }
import ./footage { Footage, FootageRefusal, is_true_refusal }
import ./footage_baking_spec { is_enough, is_true_miss, suits, suits_frame }
import ./frames { Frame }
import ./frames_spec { is_sound, pixels_in }
import ./interpolation { map_color }
import ./least_tolerance { least_for_footage }
import ./refusals { Refusal, check_stack_and_tolerance, is_wrong, largest_of }
import ./stacks { flatten, has_neutral_grays, is_flattened }
import ./tables { Table, TableSize }
import ./worst_colors { is_worst_gray, worst_of_grays }

// A table that's good enough, with a report for each frame and the gray on which it does worst.
pub data FootageBaked { lut: Table, reports: List<FrameReport>, worst_gray: Comparison }

// How the largest allowed size did. `short_frame` is the first frame that has too many pixels over,
// and is none if only the grays fall short. With the same allowance, this size would be good enough
// at `least_tolerance`, and at nothing less.
pub data FootageMiss {
  size: TableSize,
  reports: List<FrameReport>,
  worst_gray: Comparison,
  short_frame: Int?,
  least_tolerance: F64,
}

FootageMiss is Shown {
  fn text(self) -> Text { @message() }
}

// Returns the miss as a sentence for the colorist.
export fn FootageMiss.message(self) -> Text {
  what = if @short_frame is some(at) { "frame {at} falls" } else { "the grays fall" }
  "no allowed size is good enough: at size {@size}, {what} short, "
    + "and the least tolerance that would do at that size is {@least_tolerance}"
}

// Returns the smallest table, of the allowed `sizes`, that keeps every checked gray within
// `tolerance` of the stack, and has at most `allowance` per million of each frame's visible pixels
// over it. No other colors are checked.
export fn bake_for_footage(
  stack: [Table],
  sizes: [Int],
  tolerance: F64,
  frames: [Frame],
  allowance: Int,
) -> FootageBaked fails Refusal | FootageRefusal | FootageMiss {
  spec makes_sense = stack.size > 0
    and tolerance >= 0.0
    and sizes.size > 0
    and (every size in sizes { 2 <= size <= 256 })
    and frames.size > 0
    and 0 <= allowance <= 1_000_000
    and every frame in frames { is_sound(frame) }

  claim terminates

  // It succeeds exactly when an allowed size is good enough, and then no smaller one is.
  claim succeeds
    == (makes_sense and any size in sizes { is_enough(stack, size, frames, tolerance, allowance) })
  claim if succeeds { sizes.has(result.lut.size) }
  claim if succeeds {
    every size in sizes {
      if size < result.lut.size { not is_enough(stack, size, frames, tolerance, allowance) }
    }
  }

  // The first of these is the caller's promise, about the very table that it gets. The second is
  // about that table's size, which padding.stet needs in order to set one bake against another.
  claim if succeeds { suits(stack, result.lut, frames, tolerance, allowance) }
  claim if succeeds {
    is_enough(stack, result.lut.size, frames, tolerance, allowance)
  }

  // A lone table is never refused or made larger if its own size is allowed.
  claim if makes_sense and stack.size == 1 and sizes.has(stack[0].size) {
    succeeds and result.lut.size <= stack[0].size
  } by {
    fits_own_size(stack, frames, tolerance, allowance)
  }

  // With no allowance, not one pixel is over. This doesn't depend on how pixels are counted.
  claim if succeeds and allowance == 0 {
    every frame in frames { has_none_over(stack, result.lut, frame, tolerance) }
  } by {
    none_are_over(stack, result.lut, frames, tolerance)
  }

  // The table is the one that `bake` makes at that size.
  claim if succeeds { is_flattened(stack, result.lut) }
  claim if succeeds and has_neutral_grays(stack) { result.lut.has_neutral_grays() }

  // What it reports is true, either way.
  claim if succeeds {
    are_reports(stack, result.lut, frames, tolerance, result.reports)
      and is_worst_gray(stack, result.lut, result.worst_gray)
  }

  claim makes_sense == (succeeds or fails FootageMiss(_))
  claim if fails FootageMiss(miss) {
    sizes.max() == miss.size and is_true_miss(stack, frames, tolerance, allowance, miss)
  }

  claim if fails FootageMiss(miss) {
    miss.least_tolerance > tolerance and every other: F64 {
      is_enough(stack, miss.size, frames, other, allowance) == (other >= miss.least_tolerance)
    }
  }

  // A refusal names an argument that really is wrong.
  claim if fails Refusal(reason) { is_wrong(reason, stack, sizes, tolerance) }
  claim if fails FootageRefusal(reason) { is_true_refusal(frames, allowance, reason) }

  check_stack_and_tolerance(stack, tolerance)
  largest = largest_of(sizes)
  footage = Footage.new(frames, allowance)

  // As in `bake`, a larger table can be worse, so the sizes are tried in order.
  var suspect: Size = 0
  for size in tables.min_size..largest {
    // Every allowed size that has been passed over fell short.
    invariant every smaller in sizes {
      if smaller < size { not is_enough(stack, smaller, frames, tolerance, allowance) }
    }

    if not sizes.has(size) { continue }
    if try_size(stack, size, footage, tolerance, edit suspect) is some(baked) { return baked }
  }

  // This one is checked to the end, since its reports are given either way.
  lut = flatten(stack, largest)
  worst_gray = worst_of_grays(stack, lut)
  reports = report_on_each(stack, lut, frames, tolerance)
  short_frame = first_short_frame(footage, reports)
  proof judge_by_reports(stack, lut, footage, tolerance, reports)
  if short_frame is none and worst_gray.difference <= tolerance {
    // This names the size that's good enough, which spares the prover a long search.
    prove sizes.has(largest) and is_enough(stack, largest, frames, tolerance, allowance)
    return FootageBaked { lut, reports, worst_gray }
  }

  least = least_for_footage(stack, lut, footage, tolerance, reports, worst_gray)
  fail FootageMiss { size: largest, reports, worst_gray, short_frame, least_tolerance: least }
}

// Returns the table of this size if it's good enough, and gives up as soon as it can't be.
// `suspect` is the frame that last fell short. It's likely to again, so it's tried before the rest.
fn try_size(
  stack: [Table],
  size: TableSize,
  footage: Footage,
  tolerance: F64,
  edit suspect: Size,
) -> FootageBaked? {
  proved require stack.size > 0, tolerance >= 0.0, suspect < footage.frames.size

  spec frames = footage.frames

  claim suspect < frames.size
  claim (result is not none) == is_enough(stack, size, frames, tolerance, footage.allowance)
  claim if result is some(baked) {
    identical(baked.lut, flatten(stack, size))
      and are_reports(stack, baked.lut, frames, tolerance, baked.reports)
      and is_worst_gray(stack, baked.lut, baked.worst_gray)
  }

  lut = flatten(stack, size)
  worst_gray = worst_of_grays(stack, lut)
  if worst_gray.difference > tolerance { return none }

  suspects_report = try try_frame(stack, lut, footage, suspect, tolerance)
  var reports = List.filled(footage.frames.size, suspects_report)
  for i in 0..footage.frames.size {
    invariant every j in 0..frames.size {
      if j < i or j == suspect {
        suits_frame(stack, lut, frames[j], tolerance, footage.allowance)
          and is_report(stack, lut, frames[j], tolerance, reports[j])
      }
    }

    if i == suspect { continue }
    reports[i] = try_frame(stack, lut, footage, i, tolerance) else {
      suspect = i
      return none
    }
  }

  FootageBaked { lut, reports, worst_gray }
}

// Returns the report on the frame at `position`, unless too many of its pixels are over.
fn try_frame(
  stack: [Table],
  lut: Table,
  footage: Footage,
  position: Size,
  tolerance: F64,
) -> FrameReport? {
  proved require stack.size > 0, position < footage.frames.size

  claim (result is not none)
    == suits_frame(stack, lut, footage.frames[position], tolerance, footage.allowance)
  claim if result is some(report) {
    is_report(stack, lut, footage.frames[position], tolerance, report)
  }

  frame = footage.frames[position]
  report = scan(stack, lut, frame, tolerance, give_up_over: footage.most_over[position]).report
  if footage.allows(position, report.over) { report } else { none }
}

fn report_on_each(
  stack: [Table],
  lut: Table,
  frames: [Frame],
  tolerance: F64,
) -> List<FrameReport> {
  proved require stack.size > 0, every frame in frames { is_sound(frame) }

  claim are_reports(stack, lut, frames, tolerance, result)

  frames.map(frame => scan(stack, lut, frame, tolerance, frame.pixel_count()).report)
}

fn first_short_frame(footage: Footage, reports: [FrameReport]) -> Int? {
  proved require reports.size == footage.frames.size

  claim every i in 0..(result else reports.size) {
    i < reports.size and footage.allows(i, reports[i].over)
  }

  claim if result is some(at) {
    0 <= at < reports.size and not footage.allows(at, reports[at].over)
  }

  for position, report in reports {
    if not footage.allows(position, report.over) { return position }
  }

  none
}
