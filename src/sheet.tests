import ./geometry { point, rectangle, subdivided }

test "a sheet's file, heading and title only give a round if it has one" {
  walls = Name { seed: 7, subject: "walls" }
  expect walls.file() == "7-walls.svg" and walls.heading() == "No. 7 - the walls"
  expect walls.title() == "It Went Up Somehow, no. 7: the walls"

  answer = Name { seed: 7, subject: "answer", round: 2 }
  expect answer.file() == "7-round-2-answer.svg"
  expect answer.heading() == "No. 7 - round 2 - the answer"
  expect answer.title() == "It Went Up Somehow, no. 7: round 2 - the answer"
}

test "a cut is a closed path, in a layer after the decoration's" {
  name = Name { seed: 7, subject: "bed & board" }
  var sheet = Sheet(name, [rectangle(10.0, 10.0, 20.0, 30.0)]), art = Art {}
  art.line(point(50.0, 50.0), point(60.0, 55.126))
  sheet.draw(:blue, art)
  lines = sheet.svg().lines().map(line => "{line}")
  expect lines.size == 9 and lines[0].contains(`width="210mm" height="297mm" viewBox="0 0 210 297"`)
  expect lines[1] == "<title>It Went Up Somehow, no. 7: the bed &amp; board</title>"
  expect lines[2].starts_with(`<g id="decoration-blue"`) and lines[2].contains(`fill="none"`)
  expect lines[3] == `<path d="M50.00 50.00L60.00 55.13"/>`
  expect lines[5].starts_with(`<g id="cut"`) and lines[5].contains(`fill="none"`)
  expect lines[6] == `<path d="M10.00 10.00L20.00 10.00L20.00 30.00L10.00 30.00Z"/>`
}

test "decoration never comes within 1 mm of a cut" (from: (u8, u8), to: (u8, u8)) {
  cuts = [rectangle(3.0, 3.0, 60.0, 90.0), rectangle(61.0, 2.0, 200.0, 40.0)]
  var sheet = Sheet(Name { seed: 7, subject: "walls" }, cuts), art = Art {}
  art.line(point(F64(from.0), F64(from.1)), point(F64(to.0), F64(to.1)))
  sheet.draw(:black, art)
  for stroke in sheet.layers[0].art.strokes {
    expect subdivided(stroke, 0.2).all(p => cuts.all(cut => cut.distance_to_edge(p) >= 1.0))
  }
}
