test "both travelers, and every step up to the gate that they could leap to, are in the window" {
  (width, height) = each((1280.0, 800.0), (390.0, 800.0), (800.0, 360.0), (2560.0, 1300.0))
  frame = Frame { width, height }
  gate = each(10, 30)
  for you in 0..=gate + 3 {
    for them in 0..=gate {
      camera = following(frame, you, them, gate)
      for step in [you, them, min(you + 4, gate), min(them + 4, gate)] {
        expect 0.0 < camera.on_screen(frame, Point(x_of(step), 0.0)).x < width
      }
    }
  }
}

test "a folded crossing has each step in just one row, between the heading and the footer" {
  (width, height) = each((390.0, 844.0), (320.0, 640.0), (360.0, 1400.0), (768.0, 1400.0))
  frame = Frame { width, height }
  gate = each(10, 15, 20, 25, 30)
  rows = folded(frame, gate)
  expect rows.size >= 2 or gate == 10
  for row in rows {
    expect row.on_screen(frame, Point(0.0, row_top)).y >= 64.0 and row.rise > 0.0
    for step in 0..=gate {
      expect rows.count(it => it.seen(frame).is_near(x_of(step), 0.0)) == 1
    }
  }
}
