// Bakes a stack into the smallest table that's good enough on the colorist's own frames.

part proofs/footage_baking

import ./baking { BakeFailure, check_stack_and_tolerance, largest_of }
import ./comparing { Comparison, is_worst_gray, worst_of_grays }
import ./footage { Allowance, FootageRefusal, check_footage, is_true_refusal, million }
import ./frames { Frame, FrameReport, scan }
import ./interpolation { map_color }
import ./reported { are_reports, has_none_over, is_report, is_sound, pixels_in }
import ./reported { pixels_over, suits, suits_frame, visible_in }
import ./rgb { Rgb }
import ./stacks { flatten, has_neutral_grays, is_flattened }
import ./tables { Table, TableSize }

// A table that's good enough, with a report for each frame and the gray on which it does worst.
pub data FootageBaked { lut: Table, reports: List<FrameReport>, worst_gray: Comparison }

// How the largest allowed size did. `short_frame` is the first frame that has too many pixels over,
// and is none if only the grays fall short. With the same allowance, this size would be good enough
// at `least_tolerance`, and at nothing less.
pub data FootageMiss {
  size: TableSize,
  reports: List<FrameReport>,
  worst_gray: Comparison,
  short_frame: Int?,
  least_tolerance: F64,
}

FootageMiss is Shown {
  fn text(self) -> Text { @message() }
}

// Returns the miss as a sentence for the colorist.
export fn FootageMiss.message(self) -> Text {
  what = if @short_frame is some(at) { "frame {at} falls" } else { "the grays fall" }
  "no allowed size is good enough: at size {@size}, {what} short, "
    + "and the least tolerance that would do at that size is {@least_tolerance}"
}

// Returns the smallest table, of the allowed `sizes`, that keeps every checked gray within
// `tolerance` of the stack, and has at most `allowance` per million of each frame's visible pixels
// over it. No other colors are checked.
export fn bake_for_footage(
  stack: [Table],
  sizes: [Int],
  tolerance: F64,
  footage: [Frame],
  allowance: Int,
) -> FootageBaked fails BakeFailure | FootageRefusal | FootageMiss {
  spec makes_sense = stack.size > 0
    and tolerance >= 0.0
    and sizes.size > 0
    and (every size in sizes { 2 <= size <= 256 })
    and footage.size > 0
    and 0 <= allowance <= 1_000_000
    and every frame in footage { is_sound(frame) }

  claim terminates

  // It succeeds exactly when an allowed size is good enough, and then no smaller one is.
  claim succeeds
    == (makes_sense and any size in sizes { is_enough(stack, size, footage, tolerance, allowance) })
  claim if succeeds {
    sizes.has(result.lut.size) and suits(stack, result.lut, footage, tolerance, allowance)
  }

  claim if succeeds {
    is_enough(stack, result.lut.size, footage, tolerance, allowance)
  }

  claim if succeeds {
    every size in sizes {
      if size < result.lut.size { not is_enough(stack, size, footage, tolerance, allowance) }
    }
  }

  // A lone table is never refused or made larger if its own size is allowed.
  claim if makes_sense and stack.size == 1 and sizes.has(stack[0].size) {
    succeeds and result.lut.size <= stack[0].size
  } by {
    fits_own_size(stack, footage, tolerance, allowance)
  }

  // With no allowance, not one pixel is over. This doesn't depend on how pixels are counted.
  claim if succeeds and allowance == 0 {
    every frame in footage { has_none_over(stack, result.lut, frame, tolerance) }
  } by {
    none_are_over(stack, result.lut, footage, tolerance)
  }

  // The table is the one that `bake` makes at that size.
  claim if succeeds { is_flattened(stack, result.lut) }
  claim if succeeds and has_neutral_grays(stack) { result.lut.has_neutral_grays() }

  // What it reports is true, either way.
  claim if succeeds {
    are_reports(stack, result.lut, footage, tolerance, result.reports)
      and is_worst_gray(stack, result.lut, result.worst_gray)
  }

  claim makes_sense == (succeeds or fails FootageMiss(_))
  claim if fails FootageMiss(miss) {
    sizes.max() == miss.size and is_true_miss(stack, footage, tolerance, allowance, miss)
  }

  claim if fails FootageMiss(miss) {
    miss.least_tolerance > tolerance and every other: F64 {
      is_enough(stack, miss.size, footage, other, allowance) == (other >= miss.least_tolerance)
    }
  }

  // A refusal names an argument that really is wrong.
  claim if fails BakeFailure(reason) {
    match reason {
      :empty_stack => stack.size == 0
      :no_sizes => sizes.size == 0
      :bad_size(size) => sizes.has(size) and not (2 <= size <= 256)
      :bad_tolerance(named) => identical(named, tolerance) and not (tolerance >= 0.0)
      :no_size_is_enough(_) => false
    }
  }

  claim if fails FootageRefusal(reason) { is_true_refusal(footage, allowance, reason) }

  check_stack_and_tolerance(stack, tolerance)
  largest = largest_of(sizes)
  per_million = check_footage(footage, allowance)

  // These are counted just once, since a size that falls short often reads little of a frame.
  visible = footage.map(frame => frame.visible_count())

  // As in `bake`, a larger table can be worse, so the sizes are tried in order.
  var suspect: Size = 0
  for size in tables.min_size..largest {
    // Every allowed size that has been passed over fell short.
    invariant every smaller in sizes {
      if smaller < size { not is_enough(stack, smaller, footage, tolerance, allowance) }
    }

    if not sizes.has(size) { continue }
    found = try_size(stack, size, footage, visible, tolerance, per_million, edit suspect)
    if found is some(baked) { return baked }
  }

  // This one is checked to the end, since its reports are given either way.
  lut = flatten(stack, largest)
  worst_gray = worst_of_grays(stack, lut)
  reports = report_on_each(stack, lut, footage, tolerance)
  short_frame = reports.find_where(report => report.over > most_over(report.visible, per_million))
  proof judge_by_reports(stack, lut, footage, tolerance, per_million, reports)
  if short_frame is none and worst_gray.difference <= tolerance {
    // This names the size that's good enough, which spares the prover a long search.
    prove sizes.has(largest) and is_enough(stack, largest, footage, tolerance, allowance)
    return FootageBaked { lut, reports, worst_gray }
  }

  least = least_tolerance(stack, lut, footage, tolerance, per_million, reports, worst_gray)
  fail FootageMiss { size: largest, reports, worst_gray, short_frame, least_tolerance: least }
}

pub spec fn is_enough(
  stack: [Table],
  size: Int,
  footage: [Frame],
  tolerance: F64,
  allowance: Int,
) -> Bool {
  stack.size > 0
    and 2 <= size <= 256
    and suits(stack, flatten(stack, size), footage, tolerance, allowance)
}

// Whether a miss's reports are true of its size, and it blames the first thing that falls short.
spec fn is_true_miss(
  stack: [Table],
  footage: [Frame],
  tolerance: F64,
  allowance: Int,
  miss: FootageMiss,
) -> Bool {
  if stack.size == 0 { return false }
  lut = flatten(stack, miss.size)
  are_reports(stack, lut, footage, tolerance, miss.reports)
    and is_worst_gray(stack, lut, miss.worst_gray)
    and miss.short_frame
      == footage.find_where(frame => not suits_frame(stack, lut, frame, tolerance, allowance))
    and (miss.short_frame is not none or miss.worst_gray.difference > tolerance)
}

// Returns how many of a frame's pixels may be over.
fn most_over(visible: Size, allowance: Allowance) -> Size {
  claim result * 1_000_000 <= allowance * visible < (result + 1) * 1_000_000

  Size(i128(visible) * allowance / million)
}

// Returns the table of this size if it's good enough, and gives up as soon as it can't be.
// `suspect` is the frame that last fell short. It's likely to again, so it's tried before the rest.
fn try_size(
  stack: [Table],
  size: TableSize,
  footage: [Frame],
  visible: [Size],
  tolerance: F64,
  allowance: Allowance,
  edit suspect: Size,
) -> FootageBaked? {
  proved require stack.size > 0, every frame in footage { is_sound(frame) }
  proved require tolerance >= 0.0, suspect < footage.size
  proved require visible.size == footage.size
  proved require every i, frame in footage { visible[i] == visible_in(frame) }

  claim suspect < footage.size
  claim (result is not none) == is_enough(stack, size, footage, tolerance, allowance)
  claim if result is some(baked) {
    identical(baked.lut, flatten(stack, size))
      and are_reports(stack, baked.lut, footage, tolerance, baked.reports)
      and is_worst_gray(stack, baked.lut, baked.worst_gray)
  }

  lut = flatten(stack, size)
  worst_gray = worst_of_grays(stack, lut)
  if worst_gray.difference > tolerance { return none }

  suspects_report =
    try try_frame(stack, lut, footage[suspect], visible[suspect], tolerance, allowance)
  var reports = List.filled(footage.size, suspects_report)
  for i, frame in footage {
    invariant every j in 0..footage.size {
      if j < i or j == suspect {
        suits_frame(stack, lut, footage[j], tolerance, allowance)
          and is_report(stack, lut, footage[j], tolerance, reports[j])
      }
    }

    if i == suspect { continue }
    reports[i] = try_frame(stack, lut, frame, visible[i], tolerance, allowance) else {
      suspect = i
      return none
    }
  }

  FootageBaked { lut, reports, worst_gray }
}

// Returns the frame's report, unless too many of its pixels are over.
fn try_frame(
  stack: [Table],
  lut: Table,
  frame: Frame,
  visible: Size,
  tolerance: F64,
  allowance: Allowance,
) -> FrameReport? {
  proved require stack.size > 0, is_sound(frame), visible == visible_in(frame)

  claim (result is not none) == suits_frame(stack, lut, frame, tolerance, allowance)
  claim if result is some(report) { is_report(stack, lut, frame, tolerance, report) }

  allowed = most_over(visible, allowance)
  report = scan(stack, lut, frame, tolerance, give_up_over: allowed).report
  if report.over <= allowed { report } else { none }
}

fn report_on_each(
  stack: [Table],
  lut: Table,
  footage: [Frame],
  tolerance: F64,
) -> List<FrameReport> {
  proved require stack.size > 0, every frame in footage { is_sound(frame) }

  claim are_reports(stack, lut, footage, tolerance, result)

  footage.map(frame => scan(stack, lut, frame, tolerance, frame.pixel_count()).report)
}

// Returns the least tolerance that would do for a table that fell short.
fn least_tolerance(
  stack: [Table],
  lut: Table,
  footage: [Frame],
  tolerance: F64,
  allowance: Allowance,
  reports: [FrameReport],
  worst_gray: Comparison,
) -> F64 {
  proved require stack.size > 0, tolerance >= 0.0, every frame in footage { is_sound(frame) }
  proved require are_reports(stack, lut, footage, tolerance, reports)
  proved require worst_gray.difference >= 0.0, is_worst_gray(stack, lut, worst_gray)
  proved require not suits(stack, lut, footage, tolerance, allowance)

  claim result > tolerance
  claim every other: F64 {
    suits(stack, lut, footage, other, allowance) == (other >= result)
  }

  proof every_frame_gets_easier(stack, lut, footage, tolerance)
  var least = max(tolerance, worst_gray.difference)
  for i, frame in footage {
    invariant least >= tolerance
    invariant every other: F64 {
      if other >= tolerance {
        suits(stack, lut, footage[..i], other, allowance) == (other >= least)
      }
    }

    // A frame that's good enough stays so at a larger tolerance, so only the others are read again.
    if reports[i].over > most_over(reports[i].visible, allowance) {
      least = least_for_frame(stack, lut, frame, allowance, from: least)
    }
  }

  least
}

// Returns the least tolerance, of `from` or more, at which a frame is within the allowance.
fn least_for_frame(
  stack: [Table],
  lut: Table,
  frame: Frame,
  allowance: Allowance,
  from: F64,
) -> F64 {
  proved require stack.size > 0, is_sound(frame), from >= 0.0

  claim result >= from
  claim every other: F64 {
    if other >= from {
      suits_frame(stack, lut, frame, other, allowance) == (other >= result)
    }
  }

  pixels = frame.pixel_count()
  all = scan(stack, lut, frame, from, give_up_over: pixels, with_differences: true)
  allowed = most_over(all.report.visible, allowance)
  least_limit(all.differences, allowed, from)
}

// Returns the least limit, of `from` or more, that no more than `allowed` differences are over.
fn least_limit(take differences: List<F64>, allowed: Size, from: F64) -> F64 {
  proved require from >= 0.0

  claim result >= from
  claim every limit: F64 {
    if limit >= from {
      (count_over(old differences, limit) <= allowed) == (limit >= result)
    }
  }

  var over = differences
  over.retain(found => found > from)
  if over.size <= allowed { return from }

  spec unsorted = over
  over.sort()
  proof sorted_gives_limit(unsorted, over, allowed)
  over[over.size - 1 - allowed]
}
