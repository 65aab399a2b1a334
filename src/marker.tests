const cyan = Marker { name: "cyan", color: Rgb { red: 0, green: 176, blue: 240 } }

test "blank lines, spaces around a line and Windows line endings are ignored" {
  expect read_all("\u{feff}\r\n  #00b0f0   cyan \r\n \t\n#FFE000 Lemon &  Lime")
    == [cyan, Marker { name: "Lemon &  Lime", color: Rgb { red: 255, green: 224, blue: 0 } }]
  expect read_all(each("", "\n \r\n")).is_empty()
}

test "a name is any printable text" {
  name = each("Tannengrün", "<pink>", "\"it's\"", "#123456", "7", "青", "👩\u{200d}🎨")
  expect read_all("#00b0f0 {name}\n") == [Marker { ..cyan, name }]
}

test "a malformed line is reported by its number, counting blank lines" {
  line = each(
    "ffe000 yellow",
    "#ffe00 yellow",
    "#ffe0000 yellow",
    "#ffe00g yellow",
    "#+fe000 yellow",
    "#ffe0ü yellow",
    "# ffe000 yellow",
    "#ffe000yellow",
    "#ffe000\tyellow",
    "#ffe000 \tyellow",
    "#ffe000",
    "#ffe000   ",
    "#ffe000 yel\u{1b}low",
    "#ffe000 yel\u{ffff}low",
    "#ffe000 yel\u{10fe80}low",
    "#ffe000 yel\u{10feff}low",
    "#ffe000 yellow\r#804020 brown",
  )

  expect read_all("#00b0f0 cyan\r\n\r\n{line}\r\nworse") fails BadLine {
    number: 3,
    problem: :malformed,
  }
}

test "a line that isn't UTF-8 is reported by its number" {
  latin1 = concat(["#00b0f0 cyan\n#108040 gr", [0xfc], "n\n"])
  expect read_all(latin1) fails BadLine { number: 2, problem: :malformed }
}

test "a line that repeats a name or a color is reported, even ahead of a malformed one" {
  (line, problem) =
    each(("#00b0f1  cyan ", Problem.repeated_name), ("#00B0F0 sky", Problem.repeated_color))
  expect read_all("#00b0f0 cyan\n#f0209a magenta\n\n{line}\n#ffe00 yellow\n") fails BadLine {
    number: 4,
    problem,
  }
}

test "names that differ in case are different" {
  expect read_all("#00b0f0 cyan\n#00b0f1 Cyan").size == 2
}

test "any bytes are read, or refused at one of their lines" (file: List<u8>) {
  _ = read_all(file) catch e { expect 1 <= e.number <= file.split('\n').count() }
}
