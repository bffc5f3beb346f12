// Maps colors that have already been multiplied by their alpha.

import ./colors as rgb { Rgb }
import ./interpolation { map_colors }
import ./premultiplied_spec { with_alpha }
import ./tables { Table }

// Maps each of the colors in place. It's divided by its alpha, mapped, and multiplied again.
pub simd fn map_premultiplied(lut: Table, edit colors: [Rgb], alphas: [F32]) {
  proved require alphas.size == colors.size

  claim every i, color in colors {
    identical(color, with_alpha(lut, (old colors)[i], alphas[i]))
  }

  for i in 0..colors.size { colors[i] = divided(colors[i], keep_finite(alphas[i])) }
  map_colors(lut, edit colors)
  for i in 0..colors.size { colors[i] = multiplied(colors[i], keep_finite(alphas[i])) }
}

// What this gives for a clear pixel doesn't matter, since a table takes any numbers.
inline fn divided(color: Rgb, alpha: F32) -> Rgb {
  Rgb { r: color.r / alpha, g: color.g / alpha, b: color.b / alpha }
}

inline fn multiplied(color: Rgb, alpha: F32) -> Rgb {
  Rgb { r: times(color.r, alpha), g: times(color.g, alpha), b: times(color.b, alpha) }
}

inline fn times(channel: F32, alpha: F32) -> F32 {
  if alpha > 0.0 { keep_finite(channel * alpha) } else { 0.0 }
}

// No color may become infinite, so an infinity stops at the largest float of its sign. A NaN gives
// the lowest float, which makes it a clear alpha.
inline fn keep_finite(x: F32) -> F32 {
  from_lowest = if x > -F32.max_value() { x } else { -F32.max_value() }
  if from_lowest < F32.max_value() { from_lowest } else { F32.max_value() }
}
