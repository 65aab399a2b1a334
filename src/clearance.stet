// How far apart the middles of two strokes are kept, so that their inks don't touch.
//
// Each starts from half of one pen's width plus half of the other's. A marker is 1.5 mm wide, the
// black fineliner 0.45 mm and the gray one 0.3 mm. The values are rounded by hand and not computed,
// since any change to one changes the drawings. clearance.tests does these sums with the pens' real
// widths, and fails for each value that a new pen would outgrow. With a wider marker, look at
// `route_to_painted_part_mm`, `marker_to_letter` and `marker_to_route`.

// These two are in millimeters on the paper, from a verb's way back to the outline of a noun's
// part. A loop may give way only if it would leave less than 1 mm of paper bare, and the hills can
// stretch a gap by about an eighth. So neither may be over (1 + (0.3 + 0.45) / 2) / 1.125 = 1.22.

// Gray and a marker need (0.3 + 1.5) / 2 = 0.9, and a wash wobbles about 0.3 past its outline. That
// leaves nothing for the hills, so it's only the tests of the lanes that show it to be enough.
pub const route_to_painted_part_mm = 1.2

// Gray and black need (0.3 + 0.45) / 2 = 0.375, or 0.42 where the hills squeeze the gap. The rest
// is spare.
pub const route_to_unpainted_part_mm = 0.8

// The others are in the street's units, before the page is bent. They have to hold on a drawing
// that's been shrunk to fit its paper, where a unit may be only 0.8 mm (`street.least_scale`).

// A marker and a black letter need (1.5 + 0.45) / 2 / 0.8 = 1.22.
pub const marker_to_letter = 1.25

// Black and a black letter need (0.45 + 0.45) / 2 / 0.8 = 0.56. Gray is thinner, so this serves it
// too.
pub const fineliner_to_letter = 0.6

// A marker and a gray route need (1.5 + 0.3) / 2 / 0.8 = 1.125. The stencil compares only points
// that are up to 1 apart, so the nearest may be 0.5 further along the line, at √(1.125² + 0.5²) =
// 1.23. The rest is spare.
pub const marker_to_route = 1.4

// A gray route and a nightshirt's black letters need (0.3 + 0.45) / 2 / 0.8 = 0.47. Only the
// route's points are kept out of the box, and they're less than 2.5 apart, so the line between two
// can cut its corner. That passes the letters at 1.6 × √2 - 2.5 / 2 = 1.01, with the gray pen's
// width to spare.
pub const route_to_nightshirt_letter = 1.6
