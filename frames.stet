// How the tool's pixels lie in a buffer. No other code indexes one.

import ./colors { Rgb }
import ./frames_spec { visible_before, visible_in }
import ./interpolation { batch_size }

// The channels of each pixel, in order. `premultiplied` has those of `rgba`, but its color has
// already been multiplied by its alpha. `width` is how many numbers a pixel takes.
pub table Layout | width: Size {
  rgb            | 3
  rgba           | 4
  premultiplied  | 4
}

// A pixel's alpha follows its red, green and blue.
const alpha_offset = 3

// The tool's interleaved pixels, which are read where they lie.
pub data Frame { numbers: [F32], layout: Layout }

// The numbers ran out partway through a pixel.
pub data PartialPixel { extra_numbers: Int }

// Why a frame can't be compared. An empty one has no worst pixel, though a table can be applied to
// it.
pub type FrameFault = empty | partial_pixel(PartialPixel)

FrameFault is Shown {
  fn text(self) -> Text { @message() }
}

// Returns the reason as a sentence for the colorist.
export fn FrameFault.message(self) -> Text { "the frame {@description()}" }

pub fn FrameFault.description(self) -> Str {
  match self {
    :empty => "is empty"
    :partial_pixel(_) => "ends partway through a pixel"
  }
}

pub fn Frame.pixel_count(self) -> Size { @numbers.size / @layout.width }

pub fn Frame.partial_pixel(self) -> PartialPixel? {
  extra_numbers = @numbers.size % @layout.width
  if extra_numbers > 0 { PartialPixel { extra_numbers } } else { none }
}

pub fn Frame.fault(self) -> FrameFault? {
  if @numbers.is_empty() { return :empty }
  :partial_pixel(try @partial_pixel())
}

pub inline fn Frame.color(self, position: Size) -> Rgb {
  proved require position < @pixel_count()

  at = position * @layout.width
  Rgb { r: @numbers[at], g: @numbers[at + 1], b: @numbers[at + 2] }
}

inline fn Frame.alpha(self, position: Size) -> F32 {
  proved require @layout is :premultiplied, position < @pixel_count()

  @numbers[position * @layout.width + alpha_offset]
}

// Returns the alphas that the colors of `count` pixels have been multiplied by, if they have been.
pub inline fn Frame.multipliers(self, start: Size, count: Size) -> [F32; batch_size]? {
  proved require count <= batch_size, start + count <= @pixel_count()

  if @layout is not :premultiplied { return none }
  var alphas = [F32(0); batch_size]
  for i in 0..count { alphas[i] = @alpha(start + i) }
  alphas
}

// Replaces one pixel's color, and leaves any alpha alone.
pub inline fn put_color(edit numbers: [F32], layout: Layout, position: Size, color: Rgb) {
  proved require position < numbers.size / layout.width

  at = position * layout.width
  (numbers[at], numbers[at + 1], numbers[at + 2]) = (color.r, color.g, color.b)
}

pub fn Frame.visible_count(self) -> Size {
  claim result == visible_in(self)

  @visible_between(0, @pixel_count())
}

// Returns how many of the pixels from `start` up to `end` aren't clear.
pub fn Frame.visible_between(self, start: Size, end: Size) -> Size {
  proved require start <= end <= @pixel_count()

  claim result == visible_before(self, end) - visible_before(self, start)

  if @layout is not :premultiplied { return end - start }
  var visible: Size = 0
  for position in start..end {
    if @alpha(position) > 0.0 { visible += 1 }
  }

  visible
}
