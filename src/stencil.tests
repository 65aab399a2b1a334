import ./dash { Hit }
import ./geometry { point }

// It runs to the right, and hits the goose halfway.
fn one_dash() -> Stencil {
  route: Line = [point(0, 0), point(20, 0), point(40, 0)]
  Stencil([Dash { route, hits: [Hit { noun: :goose, at: 1 }], knocks: [] }])
}

// Where each piece starts and ends, of a stroke that goes down across the route at `x`.
fn across_at(x: F64, noun: Noun) -> List<(F64, F64)> {
  stroke = Mark { ink: :paint(noun), line: [point(x, -8), point(x, 8)] }
  one_dash().cut([stroke]).map(mark => (mark.line[0].y, mark.line[mark.line.size - 1].y))
}

test "a color crosses a route whole after its owner is hit" {
  expect across_at(30, :goose) == [(-8.0, 8.0)]
}

test "a color skips over a route before its owner is hit, or if its owner never is" {
  expect each(across_at(10, :goose), across_at(30, :aunt)) == [(-8.0, -2.0), (2.0, 8.0)]
}
