// A color, in whatever encoding the tables at hand use.
pub data Rgb { r: F32, g: F32, b: F32 }

pub fn Rgb.is_finite(self) -> Bool { @r.is_finite() and @g.is_finite() and @b.is_finite() }
