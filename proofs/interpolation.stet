// Lemmas about rounding, for the proofs that a blend never overflows or tints a gray.

part of interpolation

// A weighted sum is no larger than a limit on its terms, but for rounding.
proof fn sum_keeps_limit(w: [F64; 4], a: F64, b: F64, c: F64, d: F64, limit: F64) {
  require are_shares(w), 1.0 <= limit <= 1e39
  require a.abs() <= limit, b.abs() <= limit, c.abs() <= limit, d.abs() <= limit

  claim (w[0] * a + w[1] * b + w[2] * c + w[3] * d).abs() <= limit * 1.000000002
}

proof fn stays_within(share: F64, length: F64) {
  require 0.0 <= share <= 1.0, 1.0 <= length <= 255.0

  claim 0.0 <= share * length <= length
}

proof fn keeps_gray(lut: Table, around: Tetrahedron, cell: Int) {
  require every corner in around.corners { 0 <= corner < lut.entries.size }
  require lut.has_neutral_grays(),
    are_shares(around.weights),
    is_on_diagonal(around, lut.size, cell)

  claim blend(lut, around).is_gray()

  (at, w) = (around.corners, around.weights)
  (a, b, c, d) = (lut.entries[at[0]], lut.entries[at[1]], lut.entries[at[2]], lut.entries[at[3]])
  ignores_middle(w, a[0], b[0], c[0], d[0], a[1], b[1], c[1], d[1])
  ignores_middle(w, a[1], b[1], c[1], d[1], a[2], b[2], c[2], d[2])
}

// Two channels whose ends are equal get equal sums, if their middle corners have no weight.
proof fn ignores_middle(
  w: [F64; 4],
  a: F32,
  b: F32,
  c: F32,
  d: F32,
  e: F32,
  f: F32,
  g: F32,
  h: F32,
) {
  require are_shares(w), w[1] == 0.0, w[2] == 0.0, a == e, d == h
  require a.is_finite(), b.is_finite(), c.is_finite(), d.is_finite(), f.is_finite(), g.is_finite()

  claim weighted_sum(w, a, b, c, d) == weighted_sum(w, e, f, g, h)

  prove w[1] * b == 0.0 and w[2] * c == 0.0 and w[1] * f == 0.0 and w[2] * g == 0.0
  prove w[0] * a == w[0] * e and w[3] * d == w[3] * h
  prove w[0] * a + w[1] * b + w[2] * c == w[0] * a
  prove w[0] * e + w[1] * f + w[2] * g == w[0] * e
  prove w[0] * a + w[1] * b + w[2] * c + w[3] * d == w[0] * e + w[1] * f + w[2] * g + w[3] * h
}
