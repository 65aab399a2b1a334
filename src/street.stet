// Lays a sentence out as a street. Its words stand in rows, and after each row it doubles back by
// an empty lane, so that they always read from left to right. Everything here is straight and
// level, in units of about a millimeter. The page is bent and scaled afterward.
import math { pi }
import ./alphabet { Style }
import ./geometry { Line, Point, point }
import ./plot { Paper }
import ./sentence { Word }

pub const german_style = Style { scale: 0.38, is_bold: true }
pub const english_style = Style { scale: 0.25, slant: 0.2 }

// The room for a picture above its word.
pub const noun_width = 35.0
pub const bed_width = 27.0

// These are measured down from a row's ground, which is its upper curb.
pub const road_depth = 13.5
pub const german_baseline = 9.8
pub const english_baseline = 20.5
pub const lane_depth = 37.0

pub const lane_half_width = 4.2
const sky_height = 60.0
const word_gap = 4.0
const left_margin = 44.0
const right_margin = 37.0
const top_margin = 24.0
const bottom_margin = 46.0
const paper_ratio = 2.0.sqrt()

// `ceiling` is the middle of the lane above the row, or else the bottom of the title.
pub data Row { ground: F64, ceiling: F64 }

// Where the middle of a word is.
pub data Place { word: Word, row: Size, x: F64 }

// The room that the heap and the period need, above the verbs.
pub data Finish { width: F64, height: F64 }

pub data Street { width: F64, height: F64, rows: List<Row>, places: List<Place> }

pub fn Street.left(self) -> F64 { left_margin }
pub fn Street.right(self) -> F64 { @width - right_margin }
pub fn Street.ground_at(self, place: Place) -> Point { point(place.x, @rows[place.row].ground) }
pub fn Street.end(self) -> Point { point(@right(), @rows[@rows.size - 1].ground) }

// The pens are as wide on any paper, so a drawing that's shrunk any further would clog up.
pub const least_scale = 0.8

pub fn Street.paper(self) -> Paper {
  Paper.all.first_where(paper => paper.width >= @width * least_scale) else {
    panic("the longest sentence fits the largest paper")
  }
}

// How many millimeters of the paper one unit takes.
pub fn Street.scale(self) -> F64 { @paper().width / @width }

// Words that stay on one row: those up to a noun, or all of the verbs.
type Group { words: List<Word>, width: F64 }

// Takes the number of rows that lets everything be drawn largest.
pub fn lay_out(words: [Word], finish: Finish) -> Street {
  groups = grouped(words, finish)
  streets = List.filled_by(groups.size, extra => in_rows(groups, extra + 1, finish))
  streets.min_by(street => street.width) else panic("a sentence has words")
}

fn word_width(word: Word) -> F64 {
  writing = max(
    german_style.width(word.punctuated_german()),
    english_style.width(word.punctuated_english()),
  )
  word_gap + match word.role {
    :noun(_) => max(writing, noun_width)
    :bed => max(writing, bed_width)
    :filler | :verb(_) => writing
  }
}

fn grouped(words: [Word], finish: Finish) -> List<Group> {
  var groups = List<Group>(), start = 0
  for at, word in words {
    if word.role is :noun(_) {
      groups.push(Group {
        words: copy words[start..at + 1],
        width: words[start..at + 1].sum(word_width),
      })

      start = at + 1
    }
  }

  verbs = words[start..]
  groups.push(Group { words: copy verbs, width: max(verbs.sum(word_width), finish.width) })
  groups
}

fn in_rows(groups: [Group], count: Int, finish: Finish) -> Street {
  ends = row_ends(groups.map(group => group.width), count)
  runs =
    List.filled_by(count, row => copy groups[(if row == 0 { 0 } else { ends[row - 1] })..ends[row]])
  longest = runs.map(run => run.sum(group => group.width)).max() else panic("there's a row")

  last_sky = max(sky_height, finish.height + 4 * lane_half_width)
  least_height = top_margin + F64(count - 1) * (sky_height + lane_depth) + last_sky + bottom_margin
  width = max(left_margin + longest + right_margin, least_height / paper_ratio)
  height = width * paper_ratio
  spare_sky = (height - least_height) / F64(count)

  var street = Street { width, height, rows: [], places: [] }, ceiling = top_margin
  for row, run in runs {
    ground = ceiling + spare_sky + if row == count - 1 { last_sky } else { sky_height }
    street.rows.push(Row { ground, ceiling })
    street.place(run, row)
    ceiling = ground + lane_depth
  }

  street
}

// Splits the widths into `count` runs that are as even as can be, and returns where each one ends.
fn row_ends(widths: [F64], count: Int) -> List<Int> {
  require 1 <= count <= widths.size

  // best[end] is the best way to split widths[..end] into the runs so far, and its sum of squares.
  var best = List.filled_by(widths.size + 1, end => (widths[..end].sum().powi(2), copy [end][..]))
  for done in 1..count {
    for end in reverse done + 1..widths.size + 1 {
      costs =
        List.filled_by(end - done, i => best[done + i].0 + widths[done + i..end].sum().powi(2))
      cheapest = costs.find_min_by(cost => cost) else panic("end is above done")
      best[end] = (costs[cheapest], best[done + cheapest].1 + [end])
    }
  }

  best[widths.size].1
}

// Spreads a row's words over its length. The verbs stay together, at the very end of the street.
fn Street.place(edit self, run: [Group], row: Size) {
  slack = @right() - @left() - run.sum(group => group.width)
  gaps = F64(run.sum(group => group.words.count(word => word.role is not :verb(_))) + 2 * run.size)
  var x = @left()
  for group in run {
    are_verbs = group.words[0].role is :verb(_)
    x = if are_verbs { @right() - group.words.sum(word_width) } else { x + slack / gaps }
    for word in group.words {
      room = word_width(word) + if are_verbs { 0 } else { slack / gaps }
      @places.push(Place { word, row, x: x + room / 2 })
      x += room
    }

    x += slack / gaps
  }
}

// The middle of the road, as it turns from the end of this row into the lane.
pub fn Street.right_bend(self, row: Size) -> Line {
  ground = @rows[row].ground
  half_turn(point(@right(), ground + road_depth / 2), ground + lane_depth, 17)
}

// The same, from the lane into the start of this row.
pub fn Street.left_bend(self, row: Size) -> Line {
  half_turn(point(@left(), @rows[row].ceiling), @rows[row].ground + road_depth / 2, -23)
}

fn half_turn(from: Point, to_y: F64, bulge: F64) -> Line {
  count = 48
  List.filled_by(count + 1, at => {
    angle = pi * F64(at) / F64(count)
    point(from.x + bulge * angle.sin(), geometry.mix(from.y, to_y, (1 - angle.cos()) / 2))
  })
}
