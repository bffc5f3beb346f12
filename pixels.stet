// Applies a table to the tool's pixels.

import ./interpolation { map_colors }
import ./rgb { Rgb }
import ./tables { Table }

// The channels of each pixel, in order.
pub type Layout = rgb | rgba

// The numbers ran out partway through a pixel.
pub data PartialPixel { extra_numbers: Int }

// This many pixels are mapped at a time, so that they stay in the processor's nearest cache.
const batch_size = 256

// Maps interleaved pixels in place, as `map_color` would, and leaves any alpha alone.
export fn apply(lut: Table, edit numbers: [F32], layout: Layout) fails PartialPixel {
  match layout {
    :rgb => apply_interleaved<3>(lut, edit numbers)
    :rgba => apply_interleaved<4>(lut, edit numbers)
  }
}

fn apply_interleaved<width>(lut: Table, edit numbers: [F32]) {
  if numbers.size % width != 0 { fail PartialPixel { extra_numbers: numbers.size % width } }

  var batch = [Rgb { r: 0.0, g: 0.0, b: 0.0 }; batch_size]
  var done: Size = 0
  total = numbers.size / width
  while done < total {
    count = min(batch_size, total - done)
    for i in 0..count {
      at = (done + i) * width
      batch[i] = Rgb { r: numbers[at], g: numbers[at + 1], b: numbers[at + 2] }
    }

    map_colors(lut, edit batch[..count])
    for i in 0..count {
      at = (done + i) * width
      (numbers[at], numbers[at + 1], numbers[at + 2]) = (batch[i].r, batch[i].g, batch[i].b)
    }

    done += count
  }
}
