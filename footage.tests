test "the allowance is rounded down, and can't overflow" {
  expect allowed_share(3840 * 2160, 1000) == 8294
  expect allowed_share(999_999, 1) == 0
  expect allowed_share(1 << 56, 1_000_000) == 1 << 56
}

test FootageRefusal.message {
  :no_frames         => "there are no frames"
  :bad_allowance(-1) => "the allowance has to be 0 to 1000000 pixels per million, not -1"
  :bad_frame(BadFrame { position: 2, fault: :empty }) => "frame 2 is empty"
}
