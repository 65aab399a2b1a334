// Works out each clearance from the pens that it keeps apart.
import ./ink { Ink }
import ./rgb
import ./sketch
import ./stencil
import ./street { least_scale }

const marker = ink.marker("any", rgb.of(0)).width
const black = Ink.black.pen().width
const gray = Ink.gray.pen().width

// How much the hills may stretch or squeeze a gap.
const hills = 1.125

// A route's points are closer than this, as picture.tests checks.
const route_step = 2.5

test "a route's clearance from a painted part covers a marker and the wobble of its wash" {
  expect route_to_painted_part_mm >= (gray + marker) / 2 + sketch.wash_wobble
}

test "a route's clearance from an unpainted part covers the outline, even on a hill" {
  expect route_to_unpainted_part_mm >= (gray + black) / 2 * hills
}

test "a route's clearance from any part leaves less than 1 mm of paper bare" {
  expect each(route_to_painted_part_mm, route_to_unpainted_part_mm) * hills - (gray + black) / 2 < 1
}

test "a marker's clearance from a letter holds on the most shrunken page" {
  expect marker_to_letter * least_scale >= (marker + max(black, gray)) / 2
}

test "a fineliner's clearance from a letter holds on the most shrunken page" {
  expect fineliner_to_letter * least_scale >= max(black, gray)
}

test "a marker's clearance from a route holds between the points that the stencil compares" {
  closest = (marker_to_route.powi(2) - (stencil.step / 2).powi(2)).sqrt()
  expect closest * least_scale >= (marker + gray) / 2
}

test "a route's clearance from a nightshirt's letters holds where it cuts a corner" {
  closest =
    min(route_to_nightshirt_letter, route_to_nightshirt_letter * 2.0.sqrt() - route_step / 2)
  expect closest * least_scale >= (gray + black) / 2 + gray
}
