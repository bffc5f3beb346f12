import random
import ./baking { bake }
import ./colors { Rgb }
import ./comparing { compare }
import ./footage { BadFrame }
import ./frames { Layout, PartialPixel }
import ./models { model_comparisons, model_report, model_visible }
import ./samples { bump, curve_table, gray, identity, premultiplied_bump_pixels }
import ./samples { premultiplied_frame, random_pixels, random_table, random_table_sparing_grays }
import ./samples { rgb, rgb_frame, squared, table_of, tied_bump_pixels, untied_bump_pixels }

fn black(pixels: Size) -> List<F32> { List.filled(3 * pixels, F32(0)) }

fn footage_miss(
  stack: [Table],
  sizes: [Int],
  tolerance: F64,
  footage: [Frame],
  allowance: Int,
) -> FootageMiss {
  _ = bake_for_footage(stack, sizes, tolerance, footage, allowance) catch failure {
    FootageMiss(miss) = failure else panic("{failure}")
    return miss
  }

  panic("it was baked")
}

test "a size is good enough if just the allowed share of pixels is over" {
  numbers = tied_bump_pixels()
  frame = rgb_frame(numbers)
  half = bake_for_footage([bump()], [3, 2], 0.125, [frame], 500_000)
  expect half.lut.colors() == identity().colors()
  expect half.reports == [compare([bump()], identity(), frame, 0.125, false).report]

  less = bake_for_footage([bump()], [3, 2], 0.125, [frame], 499_999)
  expect less.lut.side() == 3
  [report] = less.reports else panic("there's one frame")
  expect (report.over, report.worst_position, report.worst.difference) == (0, 0, 0.0)
}

test "colors that aren't in the footage aren't checked" {
  numbers = black(1000)
  expect bake_for_footage([bump()], [3, 2], 0.125, [rgb_frame(numbers)], 0).lut.side() == 2
  expect bake([bump()], [3, 2], 0.125).lut.side() == 3
}

// README.md gives this limit, so change it with the test.
test "footage that's left as 0 to 1023, or is all NaN, gets a perfect report" {
  shot = untied_bump_pixels()
  expect footage_miss([bump()], [2], 0.05, [rgb_frame(shot)], 0).short_frame == 0
  for broken in [shot.map(x => x * 1023.0), shot.map(_ => F32.nan())] {
    baked = bake_for_footage([bump()], [2], 0.05, [rgb_frame(broken)], 0)
    expect (baked.reports[0].over, baked.reports[0].worst.difference) == (0, 0.0)
  }
}

test "a good frame doesn't make up for a bad one" {
  (good, bad) = (black(1000), tied_bump_pixels())
  footage = [rgb_frame(good), rgb_frame(bad)]
  expect bake_for_footage([bump()], [3, 2], 0.125, footage, 250_000).lut.side() == 3
}

test "the reports stay in order when a later frame failed a smaller size" {
  (first, second, third) = (black(1), tied_bump_pixels(), black(7))
  footage = [rgb_frame(first), rgb_frame(second), rgb_frame(third)]
  baked = bake_for_footage([bump()], [2, 3, 5], 0.125, footage, 0)
  expect baked.lut.side() == 3
  expect baked.reports.map(report => report.pixels) == [1, 4, 7]
}

test "a miss reports on every frame, and names the first that falls short" {
  (good, bad) = (black(1000), untied_bump_pixels())
  miss =
    footage_miss([bump()], [2], 0.05, [rgb_frame(good), rgb_frame(bad), rgb_frame(bad)], 250_000)
  expect (miss.size, miss.short_frame) == (2, 1)
  expect miss.reports.map(report => (report.over, report.worst_position))
    == [(0, 0), (3, 1), (3, 1)]
  expect miss.message()
    == "no allowed size is good enough: at size 2, frame 1 falls short, "
      + "and the least tolerance that would do at that size is 0.125"
}

test "the least tolerance depends on the allowance, and the same bake succeeds at it" {
  (allowance, least) = each((250_000, 0.125), (0, 0.25), (500_000, 0.0625))
  (good, bad) = (black(1000), untied_bump_pixels())
  footage = [rgb_frame(good), rgb_frame(bad)]
  expect footage_miss([bump()], [2], 0.05, footage, allowance).least_tolerance == least
  expect bake_for_footage([bump()], [2], least, footage, allowance).lut.side() == 2
}

test "a later frame may set the least tolerance, though the first is named" {
  numbers = untied_bump_pixels()
  miss = footage_miss([bump()], [2], 0.05, [rgb_frame(numbers[..3]), rgb_frame(numbers[3..6])], 0)
  expect (miss.short_frame, miss.least_tolerance) == (0, 0.25)
}

test "the grays may set the least tolerance, though a frame is named" {
  look = table_of(3, color => {
    if color == rgb(0.5, 0.0, 0.0) { return rgb(0.625, 0.0, 0.0) }
    if color == gray(0.5) { rgb(0.5, 0.75, 0.5) } else { color }
  })

  numbers: List<F32> = [0.5, 0.0, 0.0]
  miss = footage_miss([look], [2], 0.1, [rgb_frame(numbers)], 0)
  expect (miss.short_frame, miss.reports[0].worst.difference) == (0, 0.125)
  expect miss.least_tolerance == miss.worst_gray.difference
  expect (miss.least_tolerance - 0.24994).abs() < 5e-6
}

test "faint pixels can do with a smaller table" {
  numbers = premultiplied_bump_pixels()
  (faint, straight) = (premultiplied_frame(numbers), Frame { numbers, layout: :rgba })
  expect bake_for_footage([bump()], [2, 3], 0.125, [faint], 0).lut.side() == 2
  expect bake_for_footage([bump()], [2, 3], 0.125, [straight], 0).lut.side() == 3
}

test "a clear pixel earns no allowance, in footage of mixed layouts" {
  (good, bad) = (black(1000), premultiplied_bump_pixels())
  footage = [rgb_frame(good), premultiplied_frame(bad)]
  (allowance, least) =
    each((0, 0.125), (250_000, 0.125), (333_333, 0.125), (333_334, 0.0625), (750_000, 0.0625))
  miss = footage_miss([bump()], [2], 0.05, footage, allowance)
  expect miss.least_tolerance == least
  expect miss.message()
    == "no allowed size is good enough: at size 2, frame 1 falls short, "
      + "and the least tolerance that would do at that size is {least}"

  baked = bake_for_footage([bump()], [2], 0.05, footage, 1_000_000)
  report = baked.reports[1]
  expect (baked.lut.side(), report.pixels, report.visible, report.over) == (2, 4, 3, 3)
}

test "a wholly clear frame isn't refused, and is within any allowance" {
  numbers: List<F32> = [0.5, 0.0, 0.0, 0.0, 0.5, 0.0, 0.0, -1.0, 0.5, 0.0, 0.0, F32.nan()]
  footage = [premultiplied_frame(numbers)]
  baked = bake_for_footage([bump()], [2, 3], 0.125, footage, each(0, 1_000_000))
  report = baked.reports[0]
  expect (baked.lut.side(), report.pixels, report.visible, report.over) == (2, 3, 0, 0)
}

test "the tolerance in a miss's message reads back exactly" (miss: FootageMiss) {
  if not miss.least_tolerance.is_finite() { return }  // No bake reports such a miss.
  shown = miss.message().words().list().last() else panic("it's blank")
  expect shown.to_float() == miss.least_tolerance
}

test "the grays have to be within the tolerance, whatever the allowance" {
  numbers = black(1000)
  footage = [rgb_frame(numbers)]
  expect bake_for_footage([squared()], [2, 3], 0.1, footage, 1_000_000).lut.side() == 3

  miss = footage_miss([squared()], [2], 0.1, footage, 1_000_000)
  expect (miss.reports[0].over, miss.short_frame) == (0, none)
  expect (miss.worst_gray.difference - 0.24994).abs() < 5e-6
  expect miss.least_tolerance == miss.worst_gray.difference
  expect miss.message()
    == "no allowed size is good enough: at size 2, the grays fall short, "
      + "and the least tolerance that would do at that size is {miss.worst_gray.difference}"
}

test "a miss says that its tolerance is the largest size's, since a smaller size may need less" {
  stack = [
    curve_table(33, x => F32(F64(x).pow(1.0 / 2.4))),
    curve_table(33, x => 0.9 * x + 0.1 * x * x),
  ]
  numbers: List<F32> = [0.5, 0.5, 0.5]
  footage = [rgb_frame(numbers)]
  miss = footage_miss(stack, [33, 64], 1.0 / 1023.0, footage, 0)
  expect (miss.least_tolerance - 0.00221).abs() < 5e-6
  expect bake_for_footage(stack, [33, 64], 0.0015, footage, 0).lut.side() == 33
  expect miss.message()
    == "no allowed size is good enough: at size 64, the grays fall short, "
      + "and the least tolerance that would do at that size is {miss.least_tolerance}"
}

test "a miss's message is true of every size that it speaks for" (seed: Int) {
  var rng = random.new(seed)
  stack = [random_table(3 + rng.below(3), edit rng), squared()]
  sizes = List.filled_by(3, _ => 2 + rng.below(6))
  numbers = random_pixels(5, :rgb, gray(0.5), edit rng)
  footage = [rgb_frame(numbers)]
  message = footage_miss(stack, sizes, 0.0, footage, 0).message()

  // It's read as a colorist would. Unless it says otherwise, its tolerance is for the whole bake.
  words = message.split_in(ascii_set(" ,")).list()
  named = words.filter_map(word => word.to_int())[0]
  told = words[words.size - 1].to_float() else panic("{message}")
  meant: List<Int> = if message.contains("at that size") { [named] } else { sizes }
  expect meant.has(bake_for_footage(stack, meant, told, footage, 0).lut.side())
  just_under = F64.from_bits(told.bits() - 1)
  expect bake_for_footage(stack, meant, just_under, footage, 0) fails FootageMiss { .. }
}

test "of equally bad grays, the darkest is worst" {
  numbers = black(1)
  ridge = table_of(4, color => gray(if 0.0 < color.r < 1.0 { 1.0 } else { 0.0 }))
  worst = bake_for_footage([ridge], [2], 1.0, [rgb_frame(numbers)], 0).worst_gray
  expect (worst.color, worst.difference) == (gray(F32(1365) / 4095.0), 1.0)
}

// What applying the tables shows of one size, on each frame and on the grays.
data Trial { lut: Table, frames: List<TriedFrame>, grays: List<Comparison> }
data TriedFrame { pixels: List<Comparison>, visible: Int }

fn trial_of(stack: [Table], size: TableSize, footage: [Frame]) -> Trial {
  lut = flatten(stack, size)
  ramp = List.filled_by(3 * 4096, i => F32(i / 3) / 4095.0)
  frames = footage.map(frame => {
    TriedFrame { pixels: model_comparisons(stack, lut, frame), visible: model_visible(frame) }
  })

  Trial { lut, frames, grays: model_comparisons(stack, lut, rgb_frame(ramp)) }
}

fn Trial.short_frame(self, tolerance: F64, allowance: Int) -> Int? {
  @frames.find_where(frame => {
    over = frame.pixels.count(each => each.difference > tolerance)
    over * 1_000_000 > allowance * frame.visible
  })
}

fn Trial.passes(self, tolerance: F64, allowance: Int) -> Bool {
  @short_frame(tolerance, allowance) is none and @grays.all(each => each.difference <= tolerance)
}

// The reports are compared as text, since a color may hold a NaN.
fn Trial.shows(self, tolerance: F64, reports: [FrameReport], worst_gray: Comparison) -> Bool {
  "{reports}" == "{@frames.map(frame => model_report(frame.pixels, frame.visible, tolerance))}"
    and worst_gray == model_report(@grays, @grays.size, tolerance).worst
}

test "it agrees with a model that applies every size to every pixel" (seed: Int, odd: Rgb) {
  var rng = random.new(seed)

  // The grays are spared half the time, or they would nearly always decide.
  spares_grays = rng.below(2) == 0
  stack = List.filled_by(1 + rng.below(2), _ => {
    size = 3 + rng.below(2)
    if spares_grays {
      random_table_sparing_grays(size, edit rng)
    } else {
      random_table(size, edit rng)
    }
  })

  layouts = List.filled_by(1 + rng.below(4), _ => Layout.all[rng.below(Layout.all.size)])
  buffers = layouts.map(layout => random_pixels(1 + rng.below(600), layout, odd, edit rng))
  footage = List.filled_by(layouts.size, i => Frame { numbers: buffers[i], layout: layouts[i] })
  trials = [trial_of(stack, 2, footage), trial_of(stack, 5, footage), trial_of(stack, 6, footage)]

  // One allowance is small, since a large one is seldom used up.
  for allowance in [0, rng.below(100_000), rng.below(1_000_000), 1_000_000] {
    tolerance = rng.float() * 0.6
    if trials.first_where(trial => trial.passes(tolerance, allowance)) is some(wanted) {
      baked = bake_for_footage(stack, [5, 6, 2], tolerance, footage, allowance)
      expect baked.lut.colors() == wanted.lut.colors()
      expect wanted.shows(tolerance, baked.reports, baked.worst_gray)
    } else {
      miss = footage_miss(stack, [5, 6, 2], tolerance, footage, allowance)
      expect (miss.size, miss.short_frame) == (6, trials[2].short_frame(tolerance, allowance))
      expect trials[2].shows(tolerance, miss.reports, miss.worst_gray)

      (least, just_under) = (miss.least_tolerance, F64.from_bits(miss.least_tolerance.bits() - 1))
      expect trials[2].passes(least, allowance) and not trials[2].passes(just_under, allowance)
      expect bake_for_footage(stack, [6], least, footage, allowance).lut.side() == 6
      expect footage_miss(stack, [6], just_under, footage, allowance).least_tolerance == least
    }
  }
}

test "the table is the very one that a plain bake makes at that size" {
  (stack, size, numbers) = ([squared(), bump()], each(2, 3, 4), black(1))
  expect bake_for_footage(stack, [size], 1.0, [rgb_frame(numbers)], 0).lut.colors()
    == bake(stack, [size], 1.0).lut.colors()
}

test "bad arguments are refused, and aren't misses" {
  (stack, numbers) = ([bump()], tied_bump_pixels())
  footage = [rgb_frame(numbers)]
  expect bake_for_footage([], [2], 0.1, footage, 0) fails Refusal.empty_stack
  expect bake_for_footage(stack, [], 0.1, footage, 0) fails Refusal.no_sizes
  expect bake_for_footage(stack, [3, 257], 0.1, footage, 0) fails Refusal.bad_size(257)
  expect bake_for_footage(stack, [2], each(-0.1, F64.nan()), footage, 0) fails :bad_tolerance(_)
  expect bake_for_footage(stack, [2], 0.1, [], 0) fails FootageRefusal.no_frames
  for allowance in [Int.min_value(), -1, 1_000_001, Int.max_value()] {
    expect bake_for_footage(stack, [2], 0.1, footage, allowance) fails FootageRefusal.bad_allowance(
      allowance
    )
  }

  several = [rgb_frame(numbers), rgb_frame(numbers[..7]), rgb_frame([])]
  expect bake_for_footage(stack, [2], 0.1, several, 0) fails FootageRefusal.bad_frame(BadFrame {
    position: 1,
    fault: :partial_pixel(PartialPixel { extra_numbers: 1 }),
  })

  expect bake_for_footage(stack, [2], 0.1, several[2..], 0) fails FootageRefusal.bad_frame(
    BadFrame { position: 0, fault: :empty }
  )

  cut_short = [premultiplied_frame(numbers[..6])]
  expect bake_for_footage(stack, [2], 0.1, cut_short, 0) fails FootageRefusal.bad_frame(BadFrame {
    position: 0,
    fault: :partial_pixel(PartialPixel { extra_numbers: 2 }),
  })
}

test "a bake with several bad arguments is refused for the first" {
  expect bake_for_footage([], [], -1.0, [], -1) fails :empty_stack
  expect bake_for_footage([bump()], [], -1.0, [], -1) fails :bad_tolerance(_)
  expect bake_for_footage([bump()], [], 0.0, [], -1) fails :no_sizes
  expect bake_for_footage([bump()], [2], 0.0, [], -1) fails :no_frames
  expect bake_for_footage([bump()], [2], 0.0, [rgb_frame([])], -1) fails :bad_allowance(_)
}
