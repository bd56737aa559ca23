import ./helpers { bounds_of }

test "every letter and digit has a shape of its own" {
  shapes = "ABCDEFGHIJKLMNOPQRSTUVWXYZ0123456789.,:!?'-&".char_list()
    .map(letter => { text("{letter}", point(0.0, 0.0), 6.0) })

  for i, shape in shapes {
    expect not shape.strokes.is_empty() and not shapes[..i].has(shape)
  }
}

test "text is centered, and fits the width that it was sized for" {
  height = height_to_fit("Heave ho", 30.0, 99.0)
  bounds = bounds_of(text("Heave ho", point(50.0, 20.0), height).strokes)
  expect bounds.low.x.is_near(35.0, 1e-9) and bounds.high.x.is_near(65.0, 1e-9)
  expect bounds.center().y.is_near(20.0, 1e-9) and bounds.extent().y.is_near(height, 1e-9)
}

test "a long name breaks at the space nearest its middle" {
  expect two_lines("The Very Best Movers In Town", 19) == ("The Very Best", "Movers In Town")
  expect two_lines("Featherstone-Haughs & Co", 19) == ("Featherstone-Haughs", "& Co")
  expect two_lines("Mr Featherstone-Haughs", 19) == ("Mr", "Featherstone-Haughs")
}

test "if no space will do, it runs on after a hyphen, or else from its middle" {
  expect two_lines("Mr Featherstone-Cholmondeley", 19)
    == ("Mr Featherstone-   ", "       Cholmondeley")
  expect two_lines("A-Wolfeschlegelsteinhausenberg", 19)
    == ("A-Wolfeschlegel    ", "    steinhausenberg")
}

test "two lines fit, and say just what the name does" (letters: [u8; 30]) {
  // Spaces and hyphens are rare, so that some names have nowhere good to break.
  name = letters[..each(20..=30)]
    .map(n => match n % 16 {
      0 => " "
      1 => "-"
      else => "{Char('a' + n % 16)}"
    })
    .join("")
    .words()
    .list()
    .join(" ")
  columns = each(19..=29)
  if name.size <= columns { return }

  (first, second) = two_lines(name, columns)
  expect first.size <= columns and second.size <= columns
  is_staggered = first.ends_with(" ") or second.starts_with(" ")
  expect name == first.trim() + (if is_staggered { "" } else { " " }) + second.trim()
}
