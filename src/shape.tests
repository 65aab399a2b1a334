import ./notation

fn square() -> Line { notation.line("0,0 10,0 10,-10 0,-10 z") }

fn length(lines: [Line]) -> F64 {
  lines.sum(line => List.filled_by(line.size - 1, at => line[at].distance(line[at + 1])).sum())
}

test "a line is cut where it goes behind a shape" {
  line: Line = [point(-10, 5), point(5, 5), point(15, 5)]
  pieces = clip(line, square(), :outside).map(piece => piece.map(at => at.x.round_to(6)))
  expect pieces == [[-10.0, 0], [10.0, 15]]
}

test "what's inside and what's outside add up to the whole line" (pairs: List<(i8, i8)>) {
  line = [point(5, 5)] + pairs.map(((x, y)) => point(F64(x) / 4, F64(y) / 4))
  both = length(clip(line, square(), :inside)) + length(clip(line, square(), :outside))
  expect both.is_near(length([line]), 0.001)
}

test "hatching covers a shape evenly, and stays out of its hollows" (degrees: u8) {
  cup = notation.line("0,0 30,0 30,30 20,30 20,10 10,10 10,30 0,30 z")
  strokes = hatch(cup, F64(degrees).to_radians(), 0.1)
  expect (length(strokes) * 0.1).is_near(700, 7)
  expect strokes.all(stroke => contains(cup, stroke[0].toward(stroke[1], 0.5)))
}

test "a tube has round ends" {
  sausage = tube([point(0, 0), point(10, 0)], 4)
  expect contains(sausage, each(point(-1.8, 0), point(11.8, 0), point(5, 1.9)))
  expect not contains(sausage, each(point(-1.8, 1.8), point(5, 2.1)))
}
