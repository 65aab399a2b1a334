fn drawn(text: Str) -> List<Mark> {
  var marks = List<Mark>(), rng = random.new(1)
  draw(edit marks, read(text), :paint(:frog), edit rng)
  marks
}

fn strokes_over(marks: [Mark], ink: Ink, at: Point) -> Int {
  marks.count(
    mark => mark.ink == ink
      and List
        .filled_by(mark.line.size - 1, index => {
          geometry.distance_to_segment(at, mark.line[index], mark.line[index + 1])
        })
        .any(distance => distance <= ink.pen().width / 2)
  )
}

test "a wash leaves no gaps, and its strokes overlap" {
  marks = drawn("paint 0,0 20,0 20,20 0,20 z")
  layers = List.filled_by(
    256,
    at => strokes_over(marks, :paint(:frog), point(F64(2 + at % 16), F64(-2 - at / 16))),
  )
  expect layers.all(count => count >= 1)
  expect layers.count(count => count >= 2) > 128
}

test "a solid part hides the lines and the paint behind it" {
  text = "paint 0,0 20,0 20,20 0,20 z\nline 0,10 20,10\nwhite o 10,10 5,5"
  marks = drawn(text)
  expect strokes_over(marks, each(Ink.black, Ink.paint(:frog)), point(10, -10)) == 0
  expect strokes_over(marks, :black, point(2, -10)) == 1
  expect is_wet_at(read(text), point(2, -2)) and not is_wet_at(read(text), point(10, -10))
}

test "writing cuts back the paint and the lines behind it, and no more" {
  var marks = drawn("paint 0,0 20,0 20,20 0,20 z\nline 0,10 20,10")
  write(edit marks, [[point(10, -14), point(10, -6)]], :gray)
  expect strokes_over(marks, :gray, point(10, -10)) == 1
  expect strokes_over(marks, each(Ink.black, Ink.paint(:frog)), point(10.2, -10)) == 0
  expect strokes_over(marks, :black, point(11, -10)) == 1
  expect strokes_over(marks, :paint(:frog), point(12.5, -10)) >= 1
}

expect read("eye 0,0 5,0\npaint 2 0,0 9,0").map(part => part.finish.name)
  == ["white", "line", "white", "line", "paint"]
