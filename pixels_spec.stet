// What applying a table has to do to a buffer. Only claims use this.

import ./colors { Rgb }
import ./frames { Layout }
import ./frames_spec { alpha_at, pixel, width_of }
import ./interpolation { map_color }
import ./premultiplied_spec { with_alpha }
import ./tables { Table }

// The color that a table gives a pixel. Only a premultiplied pixel's alpha plays a part.
pub spec fn applied(lut: Table, layout: Layout, color: Rgb, alpha: F32) -> Rgb {
  if layout is :premultiplied { with_alpha(lut, color, alpha) } else { map_color(lut, color) }
}

// Whether the first `done` pixels have been mapped, and nothing else has changed.
pub spec fn is_applied(lut: Table, before: [F32], after: [F32], layout: Layout, done: Int) -> Bool {
  width = width_of(layout)
  before.size == after.size and every i in 0..after.size / width {
    (was, alpha) = (pixel(before, i * width), alpha_at(before, i * width))
    identical(
      pixel(after, i * width),
      if i < done { applied(lut, layout, was, alpha) } else { was },
    ) and (width == 3 or identical(alpha_at(after, i * width), alpha))
  }
}

// What has to hold of a premultiplied pixel's new color, however it's worked out.
pub spec fn is_unharmed(lut: Table, was: Rgb, alpha: F32, now: Rgb) -> Bool {
  now.is_finite()
    and (if alpha == 1.0 { identical(now, map_color(lut, was)) } else { true })
    and (if alpha <= 0.0 { identical(now, Rgb { r: 0.0, g: 0.0, b: 0.0 }) } else { true })
    and (if was.is_gray() and lut.has_neutral_grays() { now.is_gray() } else { true })
}
