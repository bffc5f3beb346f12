import random
import ./samples { premultiplied_frame, random_color, random_pixels, random_table_sparing_grays }

// Returns the pixels with a few clear ones, of any color, before each.
fn with_padding(numbers: [F32], edit rng: random.Rng) -> List<F32> {
  clear = [0.0, -0.0, -1e-45, -1.0, -F32.infinity(), F32.nan()]
  var padded = List<F32>()
  for one in numbers.chunks(4) {
    for _ in 0..rng.below(20) {
      color = random_color(edit rng)
      padded.extend([color.r, color.g, color.b, clear[rng.below(clear.size)]])
    }

    padded.extend(one)
  }

  padded
}

test "padding a frame with clear pixels doesn't change how a bake ends" (seed: Int, odd: Rgb) {
  var rng = random.new(seed)
  look = random_table_sparing_grays(3, edit rng)
  bare = random_pixels(1 + rng.below(60), :premultiplied, odd, edit rng)
  padded = with_padding(bare, edit rng)
  (tolerance, allowance) = (rng.float() * 0.2, rng.below(500_000))
  expect outcome([look], [2, 4], tolerance, [premultiplied_frame(padded)], allowance)
    == outcome([look], [2, 4], tolerance, [premultiplied_frame(bare)], allowance)
}
