// Gives each noun one of somebody's markers, or a mix of two.
import ./ink
import ./lexicon { Noun }
import ./marker { Marker, Rgb }

// Markers go by their positions in the file, and a mix has its earlier one first.
pub type Paint = alone(Size) | mix(Size, Size)

fn Paint.markers(self) -> (Size, Size) {
  match self {
    :alone(only) => (only, only)
    :mix(earlier, later) => (earlier, later)
  }
}

pub fn Paint.has(self, position: Int) -> Bool {
  (first, second) = @markers()
  position == first or position == second
}

pub data TooFew { needed: Int }

// The least number of markers that make so many paints, alone and in pairs.
fn markers_needed(nouns: Size) -> Int {
  var count = 0
  while count * (count + 1) / 2 < nouns { count += 1 }
  count
}

// Takes the nouns in the sentence's order, and returns the paint of each.
pub fn share_out(nouns: [Noun], markers: [Marker]) -> List<Paint> {
  needed = markers_needed(nouns.size)
  if markers.size < needed { fail TooFew { needed } }

  colors = nouns.map(noun => marker.rgb(ink.color_of(noun).hex) else panic("a usual color is hex"))
  var paints = List<Paint?>.filled(nouns.size, none)
  give_out(edit paints, colors, markers, List.filled_by(markers.size, at => Paint.alone(at)))
  if markers.size < nouns.size { give_out(edit paints, colors, markers, mixes(markers.size)) }
  paints.map(paint => paint else panic("there are enough paints"))
}

// In the order that settles a tie.
fn mixes(count: Size) -> List<Paint> {
  var all = List<Paint>()
  for earlier in 0..count {
    for later in earlier + 1..count { all.push(:mix(earlier, later)) }
  }

  all
}

// Pairs the closest unpainted noun and free paint, until either runs out. Of those that tie, it
// takes the first noun, and then the first paint.
fn give_out(edit paints: List<Paint?>, colors: [Rgb], markers: [Marker], take free: List<Paint>) {
  while not free.is_empty() {
    unpainted = List.filled_by(paints.size, at => at).filter(at => paints[at] is none)
    offers = unpainted.map(noun => {
      choice = free.find_min_by(paint => distance(colors[noun], paint, markers))
        else panic("a paint is free")
      (noun, choice)
    })

    (noun, choice) =
      offers.min_by(((noun, choice)) => distance(colors[noun], free[choice], markers)) else return
    paints[noun] = free.remove(choice)
  }
}

// It's four times the true distance, which keeps a mix's mean exact in whole numbers.
fn distance(color: Rgb, paint: Paint, markers: [Marker]) -> Int {
  (first, second) = paint.markers()
  (one, other) = (markers[first].color, markers[second].color)
  red = 2 * Int(color.red) - one.red - other.red
  green = 2 * Int(color.green) - one.green - other.green
  blue = 2 * Int(color.blue) - one.blue - other.blue
  red * red + green * green + blue * blue
}
