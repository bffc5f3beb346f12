// What a table has to make of a premultiplied pixel. Only claims use this, and it shares no
// dividing or multiplying with premultiplied.stet.

part proofs/premultiplied_spec

import ./colors { Rgb }
import ./interpolation { map_color }
import ./interpolation_spec
import ./tables { Table }

// An alpha of 0 or less is clear, and so is a NaN.
pub spec fn is_clear(alpha: F32) -> Bool { alpha <= 0.0 or alpha.is_nan() }

// The color is divided by its alpha, mapped, and multiplied by its alpha again, all in floats.
pub spec fn with_alpha(lut: Table, color: Rgb, alpha: F32) -> Rgb {
  claim result.is_finite()
  claim if alpha == 1.0 { identical(result, map_color(lut, color)) } by {
    prove identical(alpha, 1.0)
    opaque_is_exact(lut, color)
    plain = map_color(lut, color)
    times_one(plain.r, alpha)
    times_one(plain.g, alpha)
    times_one(plain.b, alpha)
  }

  claim if color.is_gray() and lut.has_neutral_grays() { result.is_gray() } by {
    if not is_clear(alpha) { stays_gray(lut, color, nearest_finite(alpha)) }
  }

  if is_clear(alpha) { return Rgb { r: 0.0, g: 0.0, b: 0.0 } }
  a = nearest_finite(alpha)
  out = map_color(lut, Rgb { r: color.r / a, g: color.g / a, b: color.b / a })
  Rgb { r: nearest_finite(out.r * a), g: nearest_finite(out.g * a), b: nearest_finite(out.b * a) }
}

spec fn nearest_finite(x: F32) -> F32 {
  if x.is_finite() { x } else if x > 0.0 { F32.max_value() } else { -F32.max_value() }
}
