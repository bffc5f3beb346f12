test FootageRefusal.message {
  :no_frames         => "there are no frames"
  :bad_allowance(-1) => "the allowance has to be 0 to 1000000 pixels per million, not -1"
  :bad_frame(BadFrame { position: 2, fault: :empty }) => "frame 2 is empty"
}
