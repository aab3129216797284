test "both travelers, and every step up to the gate that they could leap to, are in the window" {
  (width, height) = each((1280.0, 800.0), (390.0, 800.0), (800.0, 360.0), (2560.0, 1300.0))
  frame = Frame { width, height }
  gate = each(10, 30)
  for you in 0..=gate + 3 {
    for them in 0..=gate {
      camera = following(frame, you, them, gate)
      for step in [you, them, min(you + 4, gate), min(them + 4, gate)] {
        expect 0.0 < camera.on_screen(frame, Point(x_of(step), 0.0)).x < width
      }
    }
  }
}
