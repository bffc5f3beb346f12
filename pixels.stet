// Applies a table to the tool's pixels.

import ./alpha { map_premultiplied }
import ./interpolation { map_color, map_colors }
import ./premultiplied { with_alpha }
import ./rgb { Rgb }
import ./tables { Table }

// The channels of each pixel, in order. `premultiplied` has those of `rgba`, but its color has
// already been multiplied by its alpha.
pub type Layout = rgb | rgba | premultiplied

// The numbers ran out partway through a pixel.
pub data PartialPixel { extra_numbers: Int }

// This many pixels are mapped at a time, so that they stay in the processor's nearest cache.
const batch_size = 256

// Maps interleaved pixels in place, as `map_color` would, and leaves any alpha alone. A
// premultiplied color is divided by its alpha first, and multiplied by it afterward.
export fn apply(lut: Table, edit numbers: [F32], layout: Layout) fails PartialPixel {
  spec width = if layout is :rgb { 3 } else { 4 }

  claim terminates
  claim fails == (numbers.size % width != 0)
  claim if fails { identical(numbers, old numbers) }
  claim if succeeds {
    is_applied(lut, old numbers, numbers, layout, width, numbers.size / width)
  }

  claim if succeeds and layout is :premultiplied {
    every i in 0..numbers.size / 4 {
      is_unharmed(lut, pixel(old numbers, i * 4), (old numbers)[i * 4 + 3], pixel(numbers, i * 4))
    }
  }

  match layout {
    :rgb => apply_interleaved<3>(lut, edit numbers, layout)
    :rgba | :premultiplied => apply_interleaved<4>(lut, edit numbers, layout)
  }
}

// Whether the first `done` pixels have been mapped, and nothing else has changed.
spec fn is_applied(
  lut: Table,
  before: [F32],
  after: [F32],
  layout: Layout,
  width: Int,
  done: Int,
) -> Bool {
  3 <= width <= 4 and before.size == after.size and every i in 0..after.size / width {
    was = pixel(before, i * width)
    wanted = applied(lut, layout, was, alpha_at(before, i * width))
    identical(pixel(after, i * width), if i < done { wanted } else { was })
      and (width == 3 or identical(after[i * width + 3], before[i * width + 3]))
  }
}

// What has to hold of a premultiplied pixel's new color, however it's worked out.
spec fn is_unharmed(lut: Table, was: Rgb, alpha: F32, now: Rgb) -> Bool {
  now.is_finite()
    and (if alpha == 1.0 { identical(now, map_color(lut, was)) } else { true })
    and (if alpha <= 0.0 { identical(now, Rgb { r: 0.0, g: 0.0, b: 0.0 }) } else { true })
    and (if was.is_gray() and lut.has_neutral_grays() { now.is_gray() } else { true })
}

// The color that a table gives a pixel. Only a premultiplied pixel's alpha plays a part.
pub spec fn applied(lut: Table, layout: Layout, color: Rgb, alpha: F32) -> Rgb {
  if layout is :premultiplied { with_alpha(lut, color, alpha) } else { map_color(lut, color) }
}

pub spec fn alpha_at(numbers: [F32], at: Int) -> F32 { numbers.get(at + 3) else 0.0 }

pub spec fn pixel(numbers: [F32], at: Int) -> Rgb {
  Rgb {
    r: numbers.get(at) else 0.0,
    g: numbers.get(at + 1) else 0.0,
    b: numbers.get(at + 2) else 0.0,
  }
}

fn apply_interleaved<width>(lut: Table, edit numbers: [F32], layout: Layout) {
  proved require width == if layout is :rgb { 3 } else { 4 }

  claim fails == (numbers.size % width != 0)
  claim if fails { identical(numbers, old numbers) }
  claim if succeeds {
    is_applied(lut, old numbers, numbers, layout, width, numbers.size / width)
  }

  if numbers.size % width != 0 { fail PartialPixel { extra_numbers: numbers.size % width } }

  var batch = [Rgb { r: 0.0, g: 0.0, b: 0.0 }; batch_size]
  var done: Size = 0
  total = numbers.size / width
  while done < total {
    count = min(batch_size, total - done)
    for i in 0..count {
      at = (done + i) * width
      batch[i] = Rgb { r: numbers[at], g: numbers[at + 1], b: numbers[at + 2] }
    }

    if layout is :premultiplied {
      var alphas = [F32(0); batch_size]
      for i in 0..count { alphas[i] = numbers[(done + i) * width + 3] }
      map_premultiplied(lut, edit batch[..count], alphas[..count])
    } else {
      map_colors(lut, edit batch[..count])
    }

    for i in 0..count {
      invariant is_applied(lut, old numbers, numbers, layout, width, done + i)

      at = (done + i) * width
      (numbers[at], numbers[at + 1], numbers[at + 2]) = (batch[i].r, batch[i].g, batch[i].b)
    }

    done += count
  }
}
