test "a color reads back as it was written" (color: Rgb) {
  expect read_hex(color.hex()) == color and read_hex(color.hex().upper_ascii()) == color
}

test "a color is white when each of red, green and blue is f0 or more" {
  levels = [each("ef", "f0", "ff"), each("ef", "f0", "ff"), each("ef", "f0", "ff")]
  expect read_hex("#{levels.join("")}")?.is_white() == not levels.has("ef")
}
