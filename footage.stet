// The frames that a table is baked for, the check that keeps bad ones out, and how many of each
// one's pixels may be over the tolerance.

import ./frames { Frame, FrameFault }
import ./frames_spec { has_fault, is_sound, visible_in }

const million = 1_000_000

// How many visible pixels in each million may be over the tolerance.
type Allowance = Int where 0 <= it <= million

// Frames and an allowance that have passed the check. Each frame's `most_over` is worked out just
// once, since that can read all of it, and a size that falls short often reads little.
pub type Footage {
  pub readonly frames: [Frame],
  pub readonly allowance: Allowance,
  pub readonly most_over: List<Size>,
} where most_over.size == frames.size
  claim @frames.size > 0 and every frame in @frames { is_sound(frame) }
  claim every i, most in @most_over {
    most * 1_000_000 <= @allowance * visible_in(@frames[i]) < (most + 1) * 1_000_000
  }

pub data BadFrame { position: Int, fault: FrameFault }

// Why the frames or their allowance were refused.
pub type FootageRefusal = no_frames | bad_allowance(Int) | bad_frame(BadFrame)

FootageRefusal is Shown {
  fn text(self) -> Text { @message() }
}

// Returns the reason as a sentence for the colorist.
export fn FootageRefusal.message(self) -> Text {
  match self {
    :no_frames => "there are no frames"
    :bad_allowance(allowance) =>
      "the allowance has to be 0 to {million} pixels per million, not {allowance}"
    :bad_frame(BadFrame { position, fault }) => "frame {position} {fault.description()}"
  }
}

pub fn Footage.new(frames: [Frame], allowance: Int) -> Footage fails FootageRefusal {
  claim succeeds
    == (frames.size > 0
      and 0 <= allowance <= 1_000_000
      and every frame in frames { is_sound(frame) })
  claim if succeeds {
    identical(result.frames, frames) and result.allowance == allowance
  }

  claim if fails reason { is_true_refusal(frames, allowance, reason) }

  if frames.is_empty() { fail :no_frames }
  per_million = Allowance.of(allowance) else fail :bad_allowance(allowance)
  for position, frame in frames {
    if frame.fault() is some(fault) { fail :bad_frame(BadFrame { position, fault }) }
  }

  most_over = frames.map(frame => allowed_share(frame.visible_count(), per_million))
  Footage { frames, allowance: per_million, most_over }
}

// Whether the frame at `position` is within the allowance, if `over` of its pixels are over.
pub fn Footage.allows(self, position: Size, over: Int) -> Bool {
  proved require position < @frames.size

  claim result == (over * 1_000_000 <= @allowance * visible_in(@frames[position]))

  over <= @most_over[position]
}

// Returns how many of this many visible pixels may be over.
fn allowed_share(visible: Size, allowance: Allowance) -> Size {
  claim result * 1_000_000 <= allowance * visible < (result + 1) * 1_000_000

  Size(i128(visible) * allowance / million)
}

// Whether the refusal names something that really is wrong, and of the bad frames, the first.
pub spec fn is_true_refusal(frames: [Frame], allowance: Int, reason: FootageRefusal) -> Bool {
  match reason {
    :no_frames => frames.size == 0
    :bad_allowance(named) => named == allowance and not (0 <= allowance <= 1_000_000)
    :bad_frame(BadFrame { position, fault }) => 0 <= position < frames.size
      and has_fault(frames[position], fault)
      and every i in 0..position { is_sound(frames[i]) }
  }
}
