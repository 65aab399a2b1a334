// What's there before anybody runs: the title, the road and the words.
import random
import ./alphabet { Style }
import ./geometry { Line, Point, point }
import ./ink { Ink, Mark }
import ./sketch
import ./street { Street, lane_half_width, road_depth }

pub const title = "Wait for the Verb"

// The title, the signature and the sentence.
pub fn write(edit marks: List<Mark>, town: Street, signature: Str, edit rng: random.Rng) {
  heading = Style { scale: 0.42, slant: 0.2 }
  small = Style { scale: 0.19, slant: 0.2 }
  signed_at = point(town.right() - small.width(signature) / 2, town.height - 15)
  marks += Ink.black.marks(heading.write(title, point(town.width / 2, 20), edit rng))
  marks += Ink.gray.marks(small.write(signature, signed_at, edit rng))
  for row in 0..town.rows.size { letter_row(edit marks, town, row, edit rng) }
}

// The words go in front of the road's markings, and of any paint that comes over the curb.
fn letter_row(edit marks: List<Mark>, town: Street, row: Size, edit rng: random.Rng) {
  var german = List<Line>(), english = List<Line>()
  for place in town.places {
    if place.row != row { continue }
    ground = town.ground_at(place)
    german_at = ground + point(0, street.german_baseline)
    english_at = ground + point(0, street.english_baseline)
    german += street.german_style.write(place.word.punctuated_german(), german_at, edit rng)
    english += street.english_style.write(place.word.punctuated_english(), english_at, edit rng)
  }

  sketch.write(edit marks, german, :black)
  sketch.write(edit marks, english, :gray)
}

// A point in the middle of the road, and how far it is to either curb.
type Station { at: Point, half_width: F64 }

fn stations(town: Street) -> List<Station> {
  wide = road_depth / 2
  var all: List<Station> = [Station { at: point(18, town.rows[0].ground + wide), half_width: wide }]
  for row in 1..town.rows.size {
    all += tapered(town.right_bend(row - 1), wide, lane_half_width)
    all += tapered(town.left_bend(row), lane_half_width, wide)
  }

  all + [Station { at: town.end() + point(14, wide), half_width: wide }]
}

fn tapered(bend: Line, from: F64, to: F64) -> List<Station> {
  List.filled_by(bend.size, index => Station {
    at: bend[index],
    half_width: geometry.mix(from, to, F64(index) / F64(bend.size - 1)),
  })
}

pub fn road(town: Street) -> List<Mark> {
  middle = stations(town)
  way = middle.map(station => station.at)
  var left_curb = Line(), right_curb = Line()
  for index, station in middle {
    across = geometry.across(way, index)
    left_curb.push(station.at - across * station.half_width)
    right_curb.push(station.at + across * station.half_width)
  }

  // The curb goes down one side, around the dead end and back up the other.
  end = middle[middle.size - 1]
  dead_end = geometry.ellipse(end.at, end.half_width, end.half_width).filter(at => at.x > end.at.x)
  var marks = Ink.black.marks([left_curb + dead_end.sorted_by(at => at.y) + right_curb.reversed()])
  for row in 1..town.rows.size {
    way_back = geometry.subdivided(town.right_bend(row - 1) + town.left_bend(row), 1)
    marks += Ink.gray.marks(center_line(way_back))
  }

  marks
}

// The broken line down the middle of a stretch of road that has no words.
fn center_line(way: Line) -> List<Line> {
  var dashes = List<Line>(), next_start = 4.0, walked = 0.0
  for at in 1..way.size {
    walked += way[at - 1].distance(way[at])
    if walked < next_start { continue }
    dashes.push([way[at], way[at] + (way[at] - way[at - 1]).unit() * 3.5])
    next_start += 10
  }

  dashes
}
