// Applies a table to the tool's pixels.

import ./colors as rgb { Rgb }
import ./frames { Frame, Layout, PartialPixel, put_color }
import ./frames_spec { alpha_at, pixel, width_of }
import ./interpolation { batch_size, map_colors }
import ./pixels_spec { is_applied, is_unharmed }
import ./premultiplied { map_premultiplied }
import ./tables { Table }

// Maps interleaved pixels in place, as `map_color` would, and leaves any alpha alone. A
// premultiplied color is divided by its alpha first, and multiplied by it afterward.
export fn apply(lut: Table, edit numbers: [F32], layout: Layout) fails PartialPixel {
  spec width = width_of(layout)

  claim terminates
  claim fails == (numbers.size % width != 0)
  claim if fails { identical(numbers, old numbers) }
  claim if succeeds {
    is_applied(lut, old numbers, numbers, layout, numbers.size / width)
  }

  claim if succeeds and layout is :premultiplied {
    every i in 0..numbers.size / width {
      at = i * width
      is_unharmed(lut, pixel(old numbers, at), alpha_at(old numbers, at), pixel(numbers, at))
    }
  }

  // Each layout gets its own copy of the loop, since that's faster when the width is a constant.
  match layout {
    :rgb => apply_in_batches(lut, edit numbers, :rgb)
    :rgba => apply_in_batches(lut, edit numbers, :rgba)
    :premultiplied => apply_in_batches(lut, edit numbers, :premultiplied)
  }
}

inline fn apply_in_batches(lut: Table, edit numbers: [F32], layout: Layout) {
  spec width = width_of(layout)

  claim fails == (numbers.size % width != 0)
  claim if fails { identical(numbers, old numbers) }
  claim if succeeds {
    is_applied(lut, old numbers, numbers, layout, numbers.size / width)
  }

  if (Frame { numbers, layout }).partial_pixel() is some(partial) { fail partial }

  var batch = [Rgb { r: 0.0, g: 0.0, b: 0.0 }; batch_size]
  var done: Size = 0
  total = Frame { numbers, layout }.pixel_count()
  while done < total {
    count = min(batch_size, total - done)
    frame = Frame { numbers, layout }
    for i in 0..count { batch[i] = frame.color(done + i) }
    map_batch(lut, edit batch[..count], frame.multipliers(done, count))

    for i in 0..count {
      invariant is_applied(lut, old numbers, numbers, layout, done + i)

      put_color(edit numbers, layout, done + i, batch[i])
    }

    done += count
  }
}

// Maps the colors of some pixels in place, given their frame's `multipliers`.
pub inline fn map_batch(lut: Table, edit colors: [Rgb], multipliers: [F32; batch_size]?) {
  proved require colors.size <= batch_size

  if multipliers is some(alphas) {
    map_premultiplied(lut, edit colors, alphas[..colors.size])
  } else {
    map_colors(lut, edit colors)
  }
}
