fn points(pairs: [(i8, i8)]) -> Line { pairs.map(((x, y)) => point(F64(x), F64(y))) }

test "a curve goes through every knot in small steps" (pairs: List<(i8, i8)>, is_closed: Bool) {
  knots = ([point(0, 0)] + points(pairs)).map(at => Knot { at, is_corner: at.x < 0 })
  line = curve(knots, 1, is_closed)
  expect knots.all(knot => line.has(knot.at))
  for at in 1..line.size { expect line[at - 1].distance(line[at]) <= 3.01 }
}

test "a simplified line stays close to every point" (pairs: List<(i8, i8)>) {
  line = [point(0, 0), point(1, 1)] + points(pairs)
  plain = simplified(line, 5)
  expect plain.first() == line.first() and plain.last() == line.last()
  for at in line {
    gaps = List.filled_by(plain.size - 1, i => distance_to_segment(at, plain[i], plain[i + 1]))
    expect gaps.any(gap => gap <= 5)
  }
}

test "a straight line needs only its ends" {
  line: Line = [point(0, 0), point(10, 0)]
  expect subdivided(line, 1).size == 11
  expect simplified(subdivided(line, 1), 0.01) == line
}

test "a pose mirrors, turns clockwise, scales and moves" {
  pose = Pose { at: point(10, 20), scale: 2, angle: tau / 4, is_mirrored: true }
  expect pose.point(point(1, 0)).distance(point(10, 18)) < 0.001
}
