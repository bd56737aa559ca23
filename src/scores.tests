// The strokes of an SVG that are one straight line, as (x, y, x, y).
fn straight_lines(svg: Str) -> List<List<F64>> {
  paths = svg.lines().filter_map(line => (try line.strip_prefix(`<path d="M`)).strip_suffix(`"/>`))
  paths
    .map(path => path.replace("L", " ").words().filter_map(word => word.to_float()))
    .filter(numbers => numbers.size == 4)
}

test "there's a box for each player and round, and none is under 15 mm" {
  rounds = each(1..=6)
  svg = sheet(Int.max_value(), rounds).svg()
  lines = straight_lines(svg)
  xs = lines.filter(line => line[3] - line[1] > 15.0).map(line => line[0])
  ys = lines.filter(line => line[2] - line[0] > 15.0).map(line => line[1])

  // The names and the totals each have a column, and the labels have a row.
  expect xs.size - 1 == rounds + 2 and ys.size - 1 == 5 + 1
  for edges in [xs, ys] {
    for i in 1..edges.size { expect edges[i] - edges[i - 1] >= 15.0 }
  }

  expect xs[1] - xs[0] >= 50.0
  expect not svg.contains(`id="cut"`)
}
