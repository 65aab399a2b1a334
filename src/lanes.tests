// Helps to look at the verbs' ways back along the lanes.
import random
import ./geometry { Line }
import ./lexicon { Noun }
import ./sentence { Role, Word }
import ./street { Place, Row, Street }

// Each stretch of a route from where it passes the end of one row until it's down in the next.
pub fn ways_back(town: Street, route: Line) -> List<Line> {
  var ways = List<Line>()
  for row in 1..town.rows.size {
    (above, below) = (town.rows[row - 1].ground, town.rows[row].ground)
    if route[0].y > above { continue }
    start = route.find_where(at => at.y > above + 5) else panic("a route goes on to the last row")
    rest = route[start..]
    end = rest.find_where(at => at.x < town.left() and at.y > below - 10)
      else panic("it comes down at the left")
    ways.push(copy rest[..end + 1])
  }

  ways
}

// These go on A3 or A2, at every scale that a drawing can have.
pub type Width = Int where 263 <= it <= 525

// A bed in the first row, and then a lane with the least room there can be, over a row of nouns.
pub fn crowded_street(width: Width, edit rng: random.Rng) -> Street {
  rows: List<Row> = [Row { ceiling: 24, ground: 84 }, Row { ceiling: 121, ground: 181 }]
  var town = Street { width: F64(width), height: 227, rows, places: [place(:bed, 0, 60)] }
  var x = town.left() + 30
  for noun in rng.sample(Noun.all, Noun.all.size) {
    if x < town.right() - 19 { town.places.push(place(:noun(noun), 1, x)) }
    x += 39
  }

  town
}

fn place(role: Role, row: Size, x: F64) -> Place {
  Place { word: Word { german: "", english: "", role }, row, x }
}
