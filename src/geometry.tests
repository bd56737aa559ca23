import math { pi }

// A 30 by 30 square with its top right 20 by 20 missing.
fn ell() -> Polygon {
  corners = [(0.0, 0.0), (10.0, 0.0), (10.0, 20.0), (30.0, 20.0), (30.0, 30.0), (0.0, 30.0)]
  Polygon { corners: corners.map(((x, y)) => point(x, y)) }
}

test "a notch counts as outside" {
  expect ell().area() == 500.0 and ell().flipped().area() == 500.0
  expect ell().depth(point(5.0, 20.0)) == 5.0  // This is level with two corners.
  expect ell().depth(point(20.0, 17.0)) == -3.0
  expect ell().depth(point(-3.0, -4.0)) == -5.0
  expect ell().flipped().contains(point(-25.0, 25.0))
}

test "a rubber band spans a notch, and the bounds take in all of it" {
  expect ell().rubber_band().area() == 700.0 and ell().flipped().rubber_band().area() == 700.0
  expect ell().bounds().area() == 900.0 and rectangle(-1.0, 2.0, 3.0, 9.0).bounds().area() == 28.0
}

test "the gap is measured from either polygon's corners" {
  in_notch = rectangle(12.0, 5.0, 20.0, 15.0)
  expect ell().gap_to(in_notch) == 2.0 and in_notch.gap_to(ell()) == 2.0
}

test "there's no gap between polygons that cross, or if one holds the other" {
  expect rectangle(-9.0, -1.0, 9.0, 1.0).gap_to(rectangle(-1.0, -9.0, 1.0, 9.0)) == 0.0
  expect ell().gap_to(rectangle(2.0, 2.0, 4.0, 4.0)) == 0.0
  expect rectangle(2.0, 2.0, 4.0, 4.0).gap_to(ell()) == 0.0
}

test "a pose turns clockwise on the page, and then moves" {
  placed = Pose { at: point(10.0, 0.0), angle: pi / 2.0 }.place([point(1.0, 0.0)])
  expect distance(placed[0], point(10.0, 1.0)) < 1e-12
}

test "no corner moves farther than travel_to says" (x: i8, y: i8, degrees: i8) {
  pose = Pose { at: point(F64(x), F64(y)), angle: F64(degrees).to_radians() }
  limit = Pose { at: point(0.0, 0.0), angle: 0.0 }.travel_to(pose, ell().radius())
  for i, moved in ell().placed(pose).corners {
    expect distance(moved, ell().corners[i]) <= limit + 1e-9
  }
}

test "lines meet, and chains are subdivided" {
  level = Line { through: point(0.0, 3.0), along: point(1.0, 0.0) }
  expect level.meet(Line { through: point(7.0, 9.0), along: point(0.0, 1.0) }) == point(7.0, 3.0)
  expect subdivided([point(0.0, 0.0), point(4.0, 0.0)], 3.0).map(p => p.x) == [0.0, 2.0, 4.0]
}

test "an inset follows both kinds of corner" {
  inset = ell().inset(2.0)
  expect inset.corners[0] == point(2.0, 2.0) and inset.corners[2] == point(8.0, 22.0)
}
