import ./geometry { rectangle }

fn Art.ink(self) -> F64 {
  var total = 0.0
  for stroke in @strokes {
    for i in 1..stroke.size { total += distance(stroke[i - 1], stroke[i]) }
  }

  total
}

test "a stroke that passes behind a shape is split in two" {
  var art = Art {}
  art.path([point(-20.0, 0.0), point(20.0, 0.0), point(20.0, 9.0)])
  split = art.behind(rectangle(-5.0, -5.0, 5.0, 5.0), 1.0)
  expect split.strokes.map(stroke => stroke.size) == [2, 3]
  expect split.ink().is_near(37.0, 2.0 * trim_tolerance)
}

test "trimming leaves nothing outside" (ends: List<(i8, i8)>) {
  square = rectangle(-30.0, -30.0, 30.0, 30.0)
  art = Art { strokes: [ends.map(((x, y)) => point(F64(x), F64(y)))] }
  for stroke in art.trimmed(p => square.depth(p)).strokes {
    expect stroke.size >= 2 and stroke.all(p => square.depth(p) >= 0.0)
  }
}

test "a stroke that barely peeks out leaves no speck" {
  var art = Art {}
  art.path([point(0.0, 0.0), point(5.0, 0.0), point(5.004, 0.0)])
  expect art.behind(rectangle(-5.0, -5.0, 4.999, 5.0), 0.0).strokes.is_empty()
}

test "trimming leaves alone what's clear" {
  var art = Art {}
  art.circle(point(0.0, 0.0), 3.0)
  expect art.behind(rectangle(4.0, -9.0, 9.0, 9.0), 0.5) == art
}

test "dashes use half the ink, and hatching fills its shape" {
  var art = Art {}
  art.dashes([point(0.0, 0.0), point(12.0, 0.0)], 2.0)
  expect art.strokes.size == 3 and art.ink().is_near(6.0, 1e-9)
  expect hatching(rectangle(0.0, 0.0, 20.0, 10.0), 1.0).ink().is_near(200.0 * F64(2).sqrt(), 4.0)
}
