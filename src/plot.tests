import ./geometry { point }

test "each ink gets one layer, with the paints first" {
  var plot = Plot(:a4)
  plot.draw(:black, [point(10, 10), point(15, 15), point(20, 20)])
  plot.draw(:paint(:goose), [point(30, 30), point(40.126, 30)])
  plot.draw(:black, [point(50, 50), point(60, 50)])
  plot.draw(:gray, [point(70, 70), point(80, 70)])

  lines = plot.svg("Geese & aunts", "A test", loading.usual([:goose])).lines().map(line => "{line}")
  expect lines[0].contains(`width="210mm" height="297mm" viewBox="0 0 210 297"`)
  expect lines[1] == "<title>Geese &amp; aunts</title>"
  expect lines[3].contains(`inkscape:label="1 gold marker" fill="none" stroke="#ffbe00"`)
  expect lines[4..6] == [`<path d="M30.00 30.00L40.13 30.00"/>`, "</g>"]
  expect lines[6].contains(`inkscape:label="2 gray fineliner"`)
  expect lines[7..9] == [`<path d="M70.00 70.00L80.00 70.00"/>`, "</g>"]
  expect lines[9].contains(`inkscape:label="3 black fineliner"`)
  expect lines[10..] == [
    `<path d="M10.00 10.00L20.00 20.00"/>`,
    `<path d="M50.00 50.00L60.00 50.00"/>`,
    "</g>",
    "</svg>",
  ]
}

test "the pen can't reach the paper's edge, or a point that's nowhere" {
  expect Paper.a4.is_in_reach(point(5, 292))
  expect not Paper.a4.is_in_reach(each(point(4, 50), point(50, 293), point(F64.nan(), 50)))
}
