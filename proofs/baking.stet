// The proof that a lone table is good enough at its own size.

part of baking

proof fn fits_own_size(stack: [Table], tolerance: F64) {
  require stack.size == 1, tolerance >= 0.0

  claim is_enough(stack, stack[0].size, tolerance)

  matches_at_own_size(stack, tolerance)
}

pub proof fn matches_at_own_size(stack: [Table], tolerance: F64) {
  require stack.size == 1, tolerance >= 0.0

  claim every color: Rgb {
    identical(map_color(flatten(stack, stack[0].size), color), map_color(stack[0], color))
  }

  claim every color: Rgb {
    comparison_at(stack, flatten(stack, stack[0].size), color).difference <= tolerance
  }

  (lut, flat) = (stack[0], flatten(stack, stack[0].size))
  prove every red in 0..lut.size {
    every green in 0..lut.size {
      every blue in 0..lut.size {
        identical(lut.at(red, green, blue), flat.at(red, green, blue))
      }
    }
  } by {
    prove identical(
      flat.at(red, green, blue),
      stacks.at_grid_point(stack, lut.size, red, green, blue),
    )
    prove identical(stacks.through(stack[1..], lut.at(red, green, blue)), lut.at(red, green, blue))
  }

  prove every color: Rgb { identical(map_color(flat, color), map_color(lut, color)) } by {
    maps_alike(lut, flat, color)
  }

  prove every color: Rgb { comparison_at(stack, flat, color).difference <= tolerance } by {
    prove identical(stacks.through(stack, color), map_color(lut, color))
    differs_by_nothing(map_color(lut, color))
  }
}

pub proof fn differs_by_nothing(color: Rgb) {
  require color.is_finite()

  claim colors.difference(color, color) == 0.0
}

// A table's entries decide what it makes of every color.
proof fn maps_alike(a: Table, b: Table, color: Rgb) {
  require a.size == b.size
  require every red in 0..a.size {
    every green in 0..a.size {
      every blue in 0..a.size { identical(a.at(red, green, blue), b.at(red, green, blue)) }
    }
  }

  claim identical(map_color(a, color), map_color(b, color))
}
