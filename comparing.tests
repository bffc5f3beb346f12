import random
import ./frames { Layout, PartialPixel }
import ./models { model_comparisons, model_report, model_visible }
import ./samples { SmallSize, bump, identity, negative, premultiplied_bump_pixels }
import ./samples { premultiplied_frame, random_pixels, random_table, rgb, rgb_frame, squared }
import ./samples { tied_bump_pixels }

test "a frame's report has its counts, and the first of its worst pixels" {
  nan = F32.nan()
  with_alpha: List<F32> = [
    0.0,
    0.0,
    1.0,
    1.0,
    0.25,
    0.0,
    0.0,
    nan,
    0.5,
    0.0,
    0.0,
    0.0,
    0.5,
    -3.0,
    nan,
    7.0,
  ]
  without = tied_bump_pixels()
  for frame in [rgb_frame(without), Frame { numbers: with_alpha, layout: :rgba }] {
    compared = compare([bump()], identity(), frame, 0.125, with_differences: true)
    expect compared.differences == [0.0, 0.125, 0.25, 0.25]
    expect compared.report == FrameReport {
      pixels: 4,
      visible: 4,
      over: 2,
      worst_position: 2,
      worst: Comparison {
        color: rgb(0.5, 0.0, 0.0),
        from_stack: rgb(0.75, 0.0, 0.0),
        from_table: rgb(0.5, 0.0, 0.0),
        difference: 0.25,
      },
    }

    expect compare([bump()], identity(), frame, 0.125, with_differences: false)
      == Compared { report: compared.report, differences: [] }
  }
}

test "the worst pixel's color is as it was given, and not clamped" {
  numbers = tied_bump_pixels()
  worst = compare([bump()], identity(), rgb_frame(numbers[9..]), 0.0, false).report.worst
  expect "{worst.color}" == "(0.5, -3, NaN)"
  expect worst.from_table == rgb(0.5, 0.0, 0.0)
}

test "a faint pixel counts for less, and a clear one is off by 0" {
  numbers = premultiplied_bump_pixels()
  compared = compare([bump()], identity(), premultiplied_frame(numbers), 0.0625, true)
  expect compared.differences == [0.0625, 0.125, 0.0, 0.0625]
  expect compared.report == FrameReport {
    pixels: 4,
    visible: 3,
    over: 1,
    worst_position: 1,
    worst: Comparison {
      color: rgb(0.25, 0.0, 0.0),
      from_stack: rgb(0.375, 0.0, 0.0),
      from_table: rgb(0.25, 0.0, 0.0),
      difference: 0.125,
    },
  }
}

test "a clear pixel is the worst if it comes first and no pixel is off" {
  numbers: List<F32> = [0.5, 0.25, 0.0, 0.0, 0.0, 0.0, 1.0, 1.0]
  black = rgb(0.0, 0.0, 0.0)
  report = compare([bump()], identity(), premultiplied_frame(numbers), 0.0, false).report
  expect (report.pixels, report.visible, report.over, report.worst_position) == (2, 1, 0, 0)
  expect report.worst == Comparison {
    color: rgb(0.5, 0.25, 0.0),
    from_stack: black,
    from_table: black,
    difference: 0.0,
  }
}

test "a premultiplied pixel is visible if its alpha is over 0, however slightly or far" {
  var numbers = List<F32>()
  for alpha in [0.0, -1.0, F32.nan()] { numbers.extend([0.5, 0.0, 0.0, alpha]) }
  for alpha in [1e-40, F32.infinity()] { numbers.extend([0.0, 0.0, 0.0, alpha]) }
  compared = compare([bump()], identity(), premultiplied_frame(numbers), 0.125, true)
  expect (compared.report.pixels, compared.report.visible, compared.report.over) == (5, 2, 0)
  expect compared.differences == [0.0, 0.0, 0.0, 0.0, 0.0]
}

test "a premultiplied pixel goes through each table of the stack" {
  numbers: List<F32> = [0.125, 0.25, 0.5, 0.5]
  compared = compare([negative(), squared()], identity(), premultiplied_frame(numbers), 0.0, false)
  expect compared.report.worst == Comparison {
    color: rgb(0.125, 0.25, 0.5),
    from_stack: rgb(0.3125, 0.125, 0.0),
    from_table: rgb(0.125, 0.25, 0.5),
    difference: 0.5,
  }
}

test "a report says what applying the tables would" (size: SmallSize, seed: Int, odd: Rgb) {
  var rng = random.new(seed)
  stack = List.filled_by(1 + rng.below(3), _ => random_table(3, edit rng))
  lut = random_table(size, edit rng)
  for layout in Layout.all {
    for count in [1, 9, batch_size, 2 * batch_size + 19] {
      numbers = random_pixels(count, layout, odd, edit rng)
      frame = Frame { numbers, layout }
      all = model_comparisons(stack, lut, frame)

      // This is some pixel's own difference, so that pixel isn't over.
      tolerance = all[rng.below(count)].difference
      compared = compare(stack, lut, frame, tolerance, with_differences: true)
      expect compared.differences == all.map(each => each.difference)

      // They're compared as text, since a color may hold a NaN.
      expect "{compared.report}" == "{model_report(all, model_visible(frame), tolerance)}"
    }
  }
}

test "bad arguments are refused" {
  (stack, lut, numbers) = ([bump()], identity(), tied_bump_pixels())
  expect compare([], lut, rgb_frame(numbers), 0.1, false) fails Refusal.empty_stack
  expect compare(stack, lut, rgb_frame([]), 0.1, false) fails FrameFault.empty
  expect compare(stack, lut, rgb_frame(numbers[..2]), 0.1, false) fails FrameFault.partial_pixel(
    PartialPixel { extra_numbers: 2 }
  )
  expect compare(
    stack,
    lut,
    Frame { numbers: numbers[..9], layout: :rgba },
    0.1,
    false,
  ) fails FrameFault.partial_pixel(PartialPixel { extra_numbers: 1 })

  cut_short = premultiplied_frame(numbers[..6])
  expect compare(stack, lut, cut_short, 0.1, false) fails FrameFault.partial_pixel(PartialPixel {
    extra_numbers: 2,
  })

  for tolerance in [-1e-9, F64.nan()] {
    expect compare(stack, lut, rgb_frame(numbers), tolerance, false) fails :bad_tolerance(_)
  }
}

test "a comparison with several bad arguments is refused for the first" {
  expect compare([], identity(), rgb_frame([]), -1.0, false) fails :empty_stack
  expect compare([bump()], identity(), rgb_frame([]), -1.0, false) fails :bad_tolerance(_)
}
