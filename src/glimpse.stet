// The verbs, caught in mid-dash. Their nightshirts don't say yet who they are.
import random
import ./costume { Figure }
import ./dash { Dash }
import ./dice
import ./geometry { Bounds, Point, Pose, point }
import ./sketch
import ./sky { Sky }

// `dash` is a position among the dashes, and `at` is a point of that one's route.
pub data Glimpse { dash: Size, at: Size, figure: Figure }

// It wears a bit of everything that it has hit so far, and of nothing else.
pub spec fn Glimpse.is_true_to(self, dashes: [Dash]) -> Bool {
  @dash < dashes.size
    and @figure.worn() == dashes[@dash].hits.filter(hit => hit.at <= @at).map(hit => hit.noun)
}

const scale = 0.56

// Shows each verb just out of bed, and the main verb once more in each row, wherever there's room.
pub fn catch_all(dashes: [Dash], edit sky: Sky, edit rng: random.Rng) -> List<Glimpse> {
  claim every seen in result { seen.is_true_to(dashes) }

  var all = List<Glimpse>()
  for index, run in dashes {
    if catch_one(dashes, index, 0, run.hits[0].at, none, edit sky, edit rng) is some(seen) {
      all.push(seen)
    }
  }

  main = dashes.size - 1
  hits = dashes[main].hits
  for row in 0..sky.town.rows.size {
    found = catch_one(dashes, main, hits[0].at, hits[hits.size - 1].at, row, edit sky, edit rng)
    if found is some(seen) { all.push(seen) }
  }

  all
}

// Looks between two points of a route, above any row unless one is given.
fn catch_one(
  dashes: [Dash],
  index: Size,
  from: Int,
  to: Int,
  row: Size?,
  edit sky: Sky,
  edit rng: random.Rng,
) -> Glimpse? {
  claim if result is some(seen) { seen.is_true_to(dashes) }

  run = dashes[index]
  var moments = List<(Int, Size)>()
  for at in from..to by 5 {
    here = run.route[at]
    shirt = Bounds { left: here.x - 11, top: here.y - 16, right: here.x + 11, bottom: here.y + 4 }
    above = sky.row_with_room(shirt) else continue
    if (row else above) == above and heading_at(run, at).x > 0.3 {
      moments.push((sky.traffic_in(shirt), at))
    }
  }

  // The fewer lines run over it, the better it's seen.
  for (_, at) in moments.sorted() {
    // It leans into the slope, with the route just under its hem.
    angle = 0.2 + 0.5 * heading_at(run, at).y + dice.within(edit rng, 0.15)
    pose = Pose { at: run.route[at] + point(0, 8 * scale).turned(angle), scale, angle }
    figure = costume.dress(:sprinting, "?", run.victims_by(at), pose, edit rng)
    box = sketch.bounds(figure.parts())
    if sky.row_with_room(box) is none or is_crossed_out(figure, dashes) { continue }

    sky.taken.push(box)
    return Glimpse { dash: index, at, figure }
  }

  none
}

fn is_crossed_out(figure: Figure, dashes: [Dash]) -> Bool {
  box = figure.lettering_box()
  dashes.any(run => run.route.any(at => box.has(at)))
}

fn heading_at(run: Dash, at: Size) -> Point { (run.route[at + 3] - run.route[at]).unit() }
