// Why dividing and multiplying leave an opaque pixel's color exact, and a gray one's gray.

part of premultiplied_spec

proof fn opaque_is_exact(lut: Table, color: Rgb) {
  claim identical(
    map_color(lut, Rgb { r: color.r / 1.0, g: color.g / 1.0, b: color.b / 1.0 }),
    map_color(lut, color),
  )
}

proof fn times_one(x: F32, one: F32) {
  require x.is_finite(), one == 1.0

  claim identical(x * one, x)

  prove identical(x * 1.0, x)
}

proof fn scale_alike(x: F32, y: F32, a: F32) {
  require x == y, a > 0.0, a.is_finite()

  claim x / a == y / a
  claim x * a == y * a
}

proof fn stays_gray(lut: Table, color: Rgb, a: F32) {
  require color.is_gray(), lut.has_neutral_grays(), a > 0.0, a.is_finite()

  spec out = map_color(lut, Rgb { r: color.r / a, g: color.g / a, b: color.b / a })
  claim out.r * a == out.g * a and out.g * a == out.b * a

  // Equal channels have equal quotients, which the table keeps gray, and then equal products.
  scale_alike(color.r, color.g, a)
  scale_alike(color.g, color.b, a)
  scale_alike(out.r, out.g, a)
  scale_alike(out.g, out.b, a)  // The same goes for the other pair.
}
