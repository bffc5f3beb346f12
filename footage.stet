// The frames that a table is baked for, and the check that keeps bad ones out.

import ./frames { Frame, FrameFault }
import ./reported { has_fault, is_sound }

pub const million = 1_000_000

// How many visible pixels in each million may be over the tolerance.
pub type Allowance = Int where 0 <= it <= million

pub data BadFrame { position: Int, fault: FrameFault }

// Why the frames or their allowance were refused.
pub type FootageRefusal = no_frames | bad_allowance(Int) | bad_frame(BadFrame)

FootageRefusal is Shown {
  fn text(self) -> Text { @message() }
}

// Returns the reason as a sentence for the colorist.
export fn FootageRefusal.message(self) -> Text {
  match self {
    :no_frames => "there are no frames"
    :bad_allowance(allowance) =>
      "the allowance has to be 0 to {million} pixels per million, not {allowance}"
    :bad_frame(BadFrame { position, fault }) => "frame {position} {fault.description()}"
  }
}

pub fn check_footage(frames: [Frame], allowance: Int) -> Allowance fails FootageRefusal {
  claim succeeds
    == (frames.size > 0
      and 0 <= allowance <= 1_000_000
      and every frame in frames { is_sound(frame) })
  claim if succeeds { result == allowance }
  claim if fails reason { is_true_refusal(frames, allowance, reason) }

  if frames.is_empty() { fail :no_frames }
  per_million = Allowance.of(allowance) else fail :bad_allowance(allowance)
  for position, frame in frames {
    if frame.fault() is some(fault) { fail :bad_frame(BadFrame { position, fault }) }
  }

  per_million
}

// Whether the refusal names something that really is wrong, and of the bad frames, the first.
pub spec fn is_true_refusal(frames: [Frame], allowance: Int, reason: FootageRefusal) -> Bool {
  match reason {
    :no_frames => frames.size == 0
    :bad_allowance(named) => named == allowance and not (0 <= allowance <= 1_000_000)
    :bad_frame(BadFrame { position, fault }) => 0 <= position < frames.size
      and has_fault(frames[position], fault)
      and every i in 0..position { is_sound(frames[i]) }
  }
}
