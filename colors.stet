// A color, in whatever encoding the tables at hand use.
pub data Rgb { r: F32, g: F32, b: F32 }

pub Rgb is Shown {
  fn text(self) -> Text { "({@r}, {@g}, {@b})" }
}

pub fn Rgb.is_finite(self) -> Bool { @r.is_finite() and @g.is_finite() and @b.is_finite() }
pub spec fn Rgb.is_gray(self) -> Bool { @r == @g and @g == @b }

pub spec fn Rgb.is_in_cube(self) -> Bool {
  0.0 <= @r <= 1.0 and 0.0 <= @g <= 1.0 and 0.0 <= @b <= 1.0
}

pub spec fn are_within(a: Rgb, b: Rgb, limit: F64) -> Bool {
  (F64(a.r) - F64(b.r)).abs() <= limit
    and (F64(a.g) - F64(b.g)).abs() <= limit
    and (F64(a.b) - F64(b.b)).abs() <= limit
}

// Returns the most that any one channel differs by. This assumes nothing about the encoding, and
// sees values outside 0 to 1 as well as any others.
pub inline fn difference(a: Rgb, b: Rgb) -> F64 {
  claim if a.is_finite() and b.is_finite() { result >= 0.0 }
  claim if a.is_finite() and b.is_finite() {
    every limit: F64 { (result <= limit) == are_within(a, b, limit) }
  }

  max(max((F64(a.r) - b.r).abs(), (F64(a.g) - b.g).abs()), (F64(a.b) - b.b).abs())
}

// What the stack and the single table each make of one color, and the most that a channel differs.
pub data Comparison { color: Rgb, from_stack: Rgb, from_table: Rgb, difference: F64 }
