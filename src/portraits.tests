// Tells who's who by their looks. The portraits were checked by eye, and a drawing is taken for the
// one that it's most like, so it can be touched up or tilted without changing them.
import ./art/bits
import ./geometry { Bounds, Point, Pose, mix, point }
import ./lexicon { Noun }
import ./shape
import ./sketch { Sketch }

// Each is under its German name. A # is paint, and an o is anything else that's solid.
const figures = """
  Tante           Koch            König           Hexe            Matrose         Gans
  ..........o...  .......#......  .......#......  ........##....  .......#......  ..............
  ......###.....  .....#####....  .....#.#.#....  .......##.....  .....ooooo....  ....##........
  .....######...  ......###....o  ......###.....  ......###.....  ......###.....  ...###........
  ..o..ooooo....  ......ooo.....  ......ooo.....  .....#####....  ...o.ooooo....  .....#.....#..
  ..#...ooo.....  ......ooo.....  .oo...ooo.....  .....oooo.....  ...#..ooo...o.  .....#...####.
  ...#####o...o.  ..#..##o#...o.  ..#..ooooo....  ..o...ooo.....  ...##o##oo.#..  ....##..#####.
  .....######...  ...#########..  ....###o####o.  ...######..#o.  .....#####....  ....#######.#.
  .....####..###  ....#######...  ....###o###...  .....####.....  .....####.....  ....#########.
  ....######.###  ....#oooo##...  ...####o###...  .....####.....  .....####.....  ....########..
  ...########...  ....#oooo#....  ...####o###...  ....######.o..  .....#####....  .....######...
  .........#....  .....#..o.....  ..oooooo###...  ...#.#.#.#oo..  ....###.##....  ..............
  ....oo..oo....  ....oo..oo....  ....ooooo.....  ....oo..o.ooo.  ...ooo..oo....  ..............

  Dackel          Schwein         Schnecke        Elefant         Frosch          Eule
  ..............  ..............  ..............  ..............  ..............  ..............
  ..............  ..............  ..............  .#............  ..............  ..............
  ..............  ..............  ..............  .#............  ..............  ....#.....#...
  ..............  ..............  .o..o.........  ##..######....  .....#........  ....#######...
  ......##......  ...#..##......  ..............  ##.#o######...  ....oo#.#o#...  ....oooooo#...
  o##o#####.....  ...#######....  ......######..  .############.  ...########...  .####ooooo#.##
  ..####.......#  ...oo#######..  ..oo.########.  ..#o#########.  ...#########..  ..###########.
  ...ooo.......#  .############.  .oooo########.  .....########.  ....#######...  ...#########..
  ...##########.  .############.  ..oo.########.  ....#########.  .#####ooo###..  ....#######...
  ...##########.  ...#########..  ..ooo########.  ....#########.  .####oooo####.  ....######....
  ....##..####..  ....########..  ..oooo######..  ....####.####.  ..####ooo####.  .....####.....
  ...#.#....##..  ....#.#..#.#..  ...oooooooooo.  ....##.#.####.  .####...####..  ..............

  Leiter          Pflaumenkuchen  Schirm          Klavier         Kaktus          Kuckucksuhr
  .....#........  ..............  ..............  ..............  .......oo.....  .oo...........
  .....#..#.....  ..............  .......#......  ..............  ......###.....  ..oo..###.....
  ....#####.....  ..............  ...########...  ..............  ......###..#..  ....###o###...
  ....#...##....  .......o......  ..###########.  ..###########.  ..##.####..##.  ..#####o####..
  ....#...##....  .....oooo.....  .############.  ..###ooooo###.  ..##.####.##..  ...###oo###...
  ...#....#.....  ..######o####.  ...#...#..##.#  ..###ooooo###.  ..##.#######..  ...##ooooo#...
  ...#....#.#...  ..###########.  ..............  ..###########.  ...######.....  ...##oooo##...
  ...#....#.#...  ..###########.  ..............  .oooooooooooo.  .....####.....  ...####o###...
  ...#...#......  ..###########.  ..............  ..###########.  .....####.....  ..............
  ..#....#...#..  oooooooooooooo  ..............  ..##########..  ....oooooo....  ..............
  ..#....#...#..  ......oo......  ....#..#......  ..##########..  .....ooooo....  .....#..##....
  ..#....#......  ......oo......  .....##.......  ..#........#..  .....oooo.....  .....#.o......

  Gießkanne       Brezel          Sofa            Fahrrad         Stiefel         Badewanne
  ..............  ..............  ..............  ..............  ..............  ..............
  ..............  ..............  ..............  ..............  ..............  ..............
  ..............  ..............  ..............  ..............  ..............  .........##.o.
  ..............  ...##.........  ..............  ..............  ......######..  ..............
  ......#...#...  .######.#####.  ......##......  .....o........  ......######..  ..............
  .##.......#...  .##...###...##  ...########...  ..###...ooo...  ......##oo#...  ...ooooo......
  ..#..###oo###.  ##....##....##  .############.  ....#####.....  ......#####...  .ooooooooooo..
  ...#.######..#  .#...####...##  #########oo###  .....#..##....  ......#####...  .#############
  ...#####o##..#  .##.##..##..##  .#############  ##o####..##o##  .....#######..  .############.
  ....###oo##..#  .####....####.  .#####..#####.  #oooo#.o#oooo#  .###########..  ..###########.
  .....#######..  ..####...###..  .############.  #oooo#..#oooo#  .###########..  ...########...
  .....######...  .....#####....  ..............  ..##.....####.  .oooooo.oooo..  ..o........o..
  """

const keepsakes = """
  Tante           Koch            König           Hexe            Matrose         Gans
  ..............  ..............  ..............  ..............  ..............  ......###.....
  ..............  .....####.....  ..............  .......#####..  ..............  ....######....
  ............oo  ..##########..  oo....##....oo  ......####....  ......##......  ....######....
  ...########...  .############.  ..#..####..#..  .....#####....  .############.  ....######....
  ...########...  ..##########..  ..##########..  ....######....  .############.  .....####.....
  ##############  ....oooooo....  ...########...  .#############  ...########...  ..............

  Dackel          Schwein         Schnecke        Elefant         Frosch          Eule
  ..............  ..............  ..............  ..............  ..............  ..............
  ..............  ..............  .....####.....  ....#######...  ......##......  ..............
  ..............  ....######....  ...########...  .....########.  ##....##....##  .##........##.
  .##........##.  ...##o##o##...  ..##########..  ....#########.  ...########...  ##oooo##oooo##
  .############.  ...##o##o##...  ...########...  ....########..  ....######....  .#oooo##oooo#.
  .###......###.  ....######....  ....######....  .....#####....  .....####.....  ..##########..

  Leiter          Pflaumenkuchen  Schirm          Klavier         Kaktus          Kuckucksuhr
  ...##.........  ..............  ..............  ..............  ..............  ..............
  ...##....##...  ........###...  ..##########..  ..............  .....####..#..  .......######.
  ...########...  ........####..  .############.  .############.  .....####.###.  ..#########...
  ...##....##...  .....########.  ..............  .############.  .....####.###.  ...#######....
  ...########...  .###ooooooooo.  ..............  .oooooooooooo.  .....#######..  ..............
  ...#......#...  .############.  ..............  .oooooooooooo.  .....####.....  ..............

  Gießkanne       Brezel          Sofa            Fahrrad         Stiefel         Badewanne
  ..............  ..............  ..............  .....####.....  ..............  .....#........
  ........###...  ..###....###..  ..............  ...###oo###...  ...#####......  .......###....
  .......#####..  .##.######.##.  ..##......##..  ..##oooooo##..  ...#####......  ...########...
  ......##......  .##.######.##.  ...########...  ..##oooooo##..  ...#####......  ...#######....
  .....###......  .#####..#####.  ...###oo###...  ..###oooo###..  ...#########..  ...########...
  ....###.......  ...########...  ..##########..  ....######....  ...##########.  ..##########..
  """

const columns = 14

type Gallery { text: Str, frame: Bounds, rows: Size }

fn likeness(parts: Sketch, frame: Bounds, rows: Size) -> List<Text> {
  List.filled_by(rows, row => {
    y = mix(frame.top, frame.bottom, (F64(row) + 0.5) / F64(rows))
    List
      .filled_by(columns, column => {
        shade(parts, point(mix(frame.left, frame.right, (F64(column) + 0.5) / F64(columns)), y))
      })
      .join("")
  })
}

fn shade(parts: Sketch, at: Point) -> Str {
  front =
    parts.last_where(part => part.finish.is_solid and shape.contains(part.line, at)) else return "."
  if front.finish.coats > 0 { "#" } else { "o" }
}

fn Gallery.name_of(self, parts: Sketch) -> Text {
  seen = likeness(parts, @frame, @rows).join("")
  var guesses = List<(Int, Text)>()
  for wall in @text.split_text("\n\n") {
    lines = wall.lines()
    for index, name in lines[0].words().list() {
      portrait = lines[1..].map(line => line.words().list()[index]).join("")
      guesses.push(
        (List.filled_by(seen.size, at => seen[at] != portrait[at]).count(is_off => is_off), name)
      )
    }
  }

  guesses.sorted()[0].1
}

// The German for a figure that stands at this point.
pub fn name_of_figure(parts: Sketch, foot: Point) -> Text {
  frame = Bounds { left: -18, top: -44, right: 18, bottom: 0 }
  Gallery { text: figures, frame, rows: 12 }.name_of(sketch.posed(parts, Pose { at: -foot }))
}

test "each noun's bit is a piece of that noun" {
  noun = each(Noun.all)
  frame = Bounds { left: -7, top: -11, right: 7, bottom: 0 }
  drawing = sketch.read(bits.drawing_of(noun))
  expect Gallery { text: keepsakes, frame, rows: 6 }.name_of(drawing) == noun.plain
}
