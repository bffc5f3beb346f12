// The claim that clear pixels never change how a bake for footage ends. No export calls this.

part proofs/padding

import ./colors { Rgb, difference }
import ./comparing_spec { applied_in_turn, at_pixel }
import ./footage_baking { FootageMiss, bake_for_footage }
import ./footage_baking_spec { is_enough, suits, suits_frame }
import ./frames { Frame }
import ./frames_spec { alpha_at, is_sound, is_visible, pixel, pixels_in }
import ./pixels_spec { applied }
import ./premultiplied_spec { is_clear }
import ./tables { Table }

// Clear pixels may be added anywhere, to any of the frames. This doesn't depend on how the
// allowance is worked out.
pub proof fn padding_changes_nothing(
  stack: [Table],
  sizes: [Int],
  tolerance: F64,
  bare: [Frame],
  padded: [Frame],
  allowance: Int,
) {
  require are_alike(bare, padded)

  claim outcome(stack, sizes, tolerance, bare, allowance)
    == outcome(stack, sizes, tolerance, padded, allowance)

  enough_for_both(stack, bare, padded, allowance)
  was = outcome(stack, sizes, tolerance, bare, allowance)
  now = outcome(stack, sizes, tolerance, padded, allowance)

  // Each bake's size would do for the other's footage, and each is the least that does.
  if was is :baked(a) and now is :baked(b) {
    prove sizes.has(a) and sizes.has(b)
    prove is_enough(stack, a, bare, tolerance, allowance)
    prove is_enough(stack, b, padded, tolerance, allowance)
    prove is_enough(stack, b, bare, tolerance, allowance)
    prove is_enough(stack, a, padded, tolerance, allowance)
    prove a == b
  }

  // The same goes for the least tolerances.
  if was is :missed(a) and now is :missed(b) {
    prove a.size == b.size
    prove is_enough(stack, a.size, bare, a.least_tolerance, allowance)
    prove is_enough(stack, b.size, padded, b.least_tolerance, allowance)
  }
}

// Whether the frames are sound, and each pair differs in nothing but its clear pixels.
spec fn are_alike(bare: [Frame], padded: [Frame]) -> Bool {
  bare.size == padded.size and every i in 0..bare.size {
    is_sound(bare[i]) and is_sound(padded[i]) and looks_same(bare[i], padded[i])
  }
}

spec fn looks_same(a: Frame, b: Frame) -> Bool {
  if a.layout is :premultiplied and b.layout is :premultiplied {
    identical(visible_pixels(a, pixels_in(a)), visible_pixels(b, pixels_in(b)))
  } else {
    identical(a, b)
  }
}

data Pixel { color: Rgb, alpha: F32 }

// The visible pixels of a premultiplied frame that come before `end`, in order.
spec fn visible_pixels(frame: Frame, end: Int) -> [Pixel] {
  if end <= 0 { return [] }
  earlier = visible_pixels(frame, end - 1)
  if not is_visible(frame, end - 1) { return earlier }
  at = (end - 1) * 4
  earlier + [Pixel { color: pixel(frame.numbers, at), alpha: alpha_at(frame.numbers, at) }]
}

data Shortfall { size: Int, least_tolerance: F64 }
type Outcome = baked(Int) | missed(Shortfall) | refused

fn outcome(
  stack: [Table],
  sizes: [Int],
  tolerance: F64,
  shots: [Frame],
  allowance: Int,
) -> Outcome {
  baked = bake_for_footage(stack, sizes, tolerance, shots, allowance) catch failure {
    FootageMiss(miss) = failure else return :refused
    return :missed(Shortfall { size: miss.size, least_tolerance: miss.least_tolerance })
  }

  :baked(baked.lut.size)
}
