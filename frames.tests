test FrameFault.message {
  :empty => "the frame is empty"
  :partial_pixel(PartialPixel { extra_numbers: 1 }) => "the frame ends partway through a pixel"
}
