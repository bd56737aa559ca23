import ./helpers { paths_in }

test "there's a box for each player and round, and none is under 15 mm" {
  rounds = each(1..=6)
  svg = sheet(Int.max_value(), rounds).svg()
  lines = paths_in(svg).map(path => path.points).filter(points => points.size == 2)
  xs = lines.filter(line => line[1].y - line[0].y > 15.0).map(line => line[0].x)
  ys = lines.filter(line => line[1].x - line[0].x > 15.0).map(line => line[0].y)

  // The names and the totals each have a column, and the labels have a row.
  expect xs.size - 1 == rounds + 2 and ys.size - 1 == 5 + 1
  for edges in [xs, ys] {
    for i in 1..edges.size { expect edges[i] - edges[i - 1] >= 15.0 }
  }

  expect xs[1] - xs[0] >= 50.0
  expect not svg.contains(`id="cut"`)
}
