// Where a pixel's numbers have to be found, and which frames are sound. Only claims use this, and
// it shares no width or offset with frames.stet.

import ./colors { Rgb }
import ./frames { Frame, FrameFault, Layout, PartialPixel }
import ./premultiplied_spec { is_clear }

pub spec fn alpha_at(numbers: [F32], at: Int) -> F32 { numbers.get(at + 3) else 0.0 }

pub spec fn pixel(numbers: [F32], at: Int) -> Rgb {
  Rgb {
    r: numbers.get(at) else 0.0,
    g: numbers.get(at + 1) else 0.0,
    b: numbers.get(at + 2) else 0.0,
  }
}

pub spec fn width_of(layout: Layout) -> Int {
  if layout is :rgb { 3 } else { 4 }
}

pub spec fn pixels_in(frame: Frame) -> Int { frame.numbers.size / width_of(frame.layout) }

// Only a premultiplied pixel can be clear.
pub spec fn is_visible(frame: Frame, position: Int) -> Bool {
  frame.layout is not :premultiplied or not is_clear(alpha_at(frame.numbers, position * 4))
}

pub spec fn visible_in(frame: Frame) -> Int {
  range_list(0, pixels_in(frame)).count(i => is_visible(frame, i))
}

// How many of the pixels before `end` are visible.
pub spec fn visible_before(frame: Frame, end: Int) -> Int {
  range_list(0, end).count(i => is_visible(frame, i))
}

pub spec fn is_sound(frame: Frame) -> Bool {
  frame.numbers.size > 0 and frame.numbers.size % width_of(frame.layout) == 0
}

// Whether the frame really has this fault.
pub spec fn has_fault(frame: Frame, fault: FrameFault) -> Bool {
  match fault {
    :empty => frame.numbers.size == 0
    :partial_pixel(PartialPixel { extra_numbers }) =>
      extra_numbers > 0 and extra_numbers == frame.numbers.size % width_of(frame.layout)
  }
}
