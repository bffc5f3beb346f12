// Applies a table to the tool's pixels.

import ./frames { Frame, Layout, PartialPixel, put_color }
import ./frames_spec { alpha_at, pixel }
import ./interpolation { batch_size, map_color, map_colors }
import ./premultiplied { map_premultiplied }
import ./premultiplied_spec { with_alpha }
import ./rgb { Rgb }
import ./tables { Table }

// Maps interleaved pixels in place, as `map_color` would, and leaves any alpha alone. A
// premultiplied color is divided by its alpha first, and multiplied by it afterward.
export fn apply(lut: Table, edit numbers: [F32], layout: Layout) fails PartialPixel {
  spec width = if layout is :rgb { 3 } else { 4 }

  claim terminates
  claim fails == (numbers.size % width != 0)
  claim if fails { identical(numbers, old numbers) }
  claim if succeeds {
    is_applied(lut, old numbers, numbers, layout, width, numbers.size / width)
  }

  claim if succeeds and layout is :premultiplied {
    every i in 0..numbers.size / 4 {
      is_unharmed(lut, pixel(old numbers, i * 4), (old numbers)[i * 4 + 3], pixel(numbers, i * 4))
    }
  }

  // Each layout gets its own copy of the loop, since that's faster when the width is a constant.
  match layout {
    :rgb => apply_in_batches(lut, edit numbers, :rgb)
    :rgba => apply_in_batches(lut, edit numbers, :rgba)
    :premultiplied => apply_in_batches(lut, edit numbers, :premultiplied)
  }
}

// Whether the first `done` pixels have been mapped, and nothing else has changed.
spec fn is_applied(
  lut: Table,
  before: [F32],
  after: [F32],
  layout: Layout,
  width: Int,
  done: Int,
) -> Bool {
  3 <= width <= 4 and before.size == after.size and every i in 0..after.size / width {
    was = pixel(before, i * width)
    wanted = applied(lut, layout, was, alpha_at(before, i * width))
    identical(pixel(after, i * width), if i < done { wanted } else { was })
      and (width == 3 or identical(after[i * width + 3], before[i * width + 3]))
  }
}

// What has to hold of a premultiplied pixel's new color, however it's worked out.
spec fn is_unharmed(lut: Table, was: Rgb, alpha: F32, now: Rgb) -> Bool {
  now.is_finite()
    and (if alpha == 1.0 { identical(now, map_color(lut, was)) } else { true })
    and (if alpha <= 0.0 { identical(now, Rgb { r: 0.0, g: 0.0, b: 0.0 }) } else { true })
    and (if was.is_gray() and lut.has_neutral_grays() { now.is_gray() } else { true })
}

// The color that a table gives a pixel. Only a premultiplied pixel's alpha plays a part.
pub spec fn applied(lut: Table, layout: Layout, color: Rgb, alpha: F32) -> Rgb {
  if layout is :premultiplied { with_alpha(lut, color, alpha) } else { map_color(lut, color) }
}

inline fn apply_in_batches(lut: Table, edit numbers: [F32], layout: Layout) {
  spec width = if layout is :rgb { 3 } else { 4 }

  claim fails == (numbers.size % width != 0)
  claim if fails { identical(numbers, old numbers) }
  claim if succeeds {
    is_applied(lut, old numbers, numbers, layout, width, numbers.size / width)
  }

  if (Frame { numbers, layout }).partial_pixel() is some(partial) { fail partial }

  var batch = [Rgb { r: 0.0, g: 0.0, b: 0.0 }; batch_size]
  var done: Size = 0
  total = Frame { numbers, layout }.pixel_count()
  while done < total {
    count = min(batch_size, total - done)
    frame = Frame { numbers, layout }
    for i in 0..count { batch[i] = frame.color(done + i) }
    map_batch(lut, edit batch[..count], frame.multipliers(done, count))

    for i in 0..count {
      invariant is_applied(lut, old numbers, numbers, layout, width, done + i)

      put_color(edit numbers, layout, done + i, batch[i])
    }

    done += count
  }
}

// Maps the colors of some pixels in place, given their frame's `multipliers`.
pub inline fn map_batch(lut: Table, edit colors: [Rgb], multipliers: [F32; batch_size]?) {
  proved require colors.size <= batch_size

  if multipliers is some(alphas) {
    map_premultiplied(lut, edit colors, alphas[..colors.size])
  } else {
    map_colors(lut, edit colors)
  }
}
