import ./geometry { Bounds }

test "every letter and digit has a shape of its own" {
  shapes = "ABCDEFGHIJKLMNOPQRSTUVWXYZ0123456789.,:!?'-&".char_list()
    .map(letter => { text("{letter}", point(0.0, 0.0), 6.0) })

  for i, shape in shapes {
    expect not shape.strokes.is_empty() and not shapes[..i].has(shape)
  }
}

test "text is centered, and fits the width that it was sized for" {
  height = height_to_fit("Heave ho", 30.0, 99.0)
  bounds = Bounds.of(text("Heave ho", point(50.0, 20.0), height).strokes.flat_map(stroke => stroke))
  expect bounds.low.x.is_near(35.0, 1e-9) and bounds.high.x.is_near(65.0, 1e-9)
  expect bounds.center().y.is_near(20.0, 1e-9) and bounds.extent().y.is_near(height, 1e-9)
}
