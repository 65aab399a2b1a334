// Gives each noun one of somebody's markers, or a mix of two.
import ./ink
import ./lexicon { Noun }
import ./marker { Marker }
import ./rgb { Rgb }

// Markers go by their positions in the list, and a mix has its earlier one first.
pub type Paint = alone(Size) | mix(Size, Size)

fn Paint.markers(self) -> (Size, Size) {
  match self {
    :alone(only) => (only, only)
    :mix(earlier, later) => (earlier, later)
  }
}

pub fn Paint.has(self, position: Int) -> Bool {
  claim if self is :alone(only) { result == (position == only) }
  claim if self is :mix(earlier, later) { result == (position == earlier or position == later) }

  (first, second) = @markers()
  position == first or position == second
}

// One marker that's in the box, or two different ones. Each mix can be written in only one way.
pub spec fn Paint.is_from(self, box_size: Int) -> Bool {
  match self {
    :alone(only) => only < box_size
    :mix(earlier, later) => earlier < later < box_size
  }
}

// So many markers make this many paints, alone and in pairs.
pub spec fn capacity(markers: Int) -> Int { markers + markers * (markers - 1) / 2 }

pub fn markers_needed(nouns: Size) -> Int {
  claim result >= 0 and capacity(result) >= nouns
  claim every fewer in 0..result { capacity(fewer) < nouns }

  var count = 0
  while count * (count + 1) / 2 < nouns { count += 1 }
  count
}

// Takes the nouns in the sentence's order, and returns the paint of each.
pub fn share_out(nouns: [Noun], markers: [Marker]) -> List<Paint> {
  proved require capacity(markers.size) >= nouns.size
  claim result.size == nouns.size and every paint in result { paint.is_from(markers.size) }

  // No two nouns get the same marker alone, or the same mix.
  claim every one in 0..result.size {
    every other in 0..one { result[one] != result[other] }
  }

  colors = nouns.map(noun => ink.color_of(noun).rgb)
  var paints = List<Paint?>.filled(nouns.size, none)
  give_out(edit paints, colors, markers, List.filled_by(markers.size, at => Paint.alone(at)))
  if markers.size < nouns.size { give_out(edit paints, colors, markers, mixes(markers.size)) }
  paints.map(paint => paint else panic("there are enough paints"))
}

// In the order that settles a tie.
fn mixes(count: Size) -> List<Paint> {
  claim every paint in result { paint is :mix(earlier, later) and earlier < later < count }
  claim result.all_distinct(paint => paint)

  var all = List<Paint>()
  for earlier in 0..count {
    invariant every paint in all { paint is :mix(a, b) and a < b < count and a < earlier }

    for later in earlier + 1..count { all.push(:mix(earlier, later)) }
  }

  all
}

// No paint comes twice, whether it has been given out or is free.
spec fn are_apart(paints: [Paint?], free: [Paint]) -> Bool {
  free.all_distinct(paint => paint) and every at, given in paints {
    if given is some(paint) {
      not free.has(paint) and every other in 0..at { paints[other] != given }
    }
  }
}

// Pairs the closest unpainted noun and free paint, until either runs out. Of those that tie, it
// takes the first noun, and then the first paint.
fn give_out(edit paints: List<Paint?>, colors: [Rgb], markers: [Marker], take free: List<Paint>) {
  proved require are_apart(paints, free)
  claim paints.size == old paints.size and are_apart(paints, [])
  claim every at, given in paints {
    given == (old paints)[at] or given is some(paint) and (old free).has(paint)
  }

  while not free.is_empty() {
    invariant paints.size == old paints.size and are_apart(paints, free)
    invariant every paint in free { (old free).has(paint) }

    unpainted = List.filled_by(paints.size, at => at).filter(at => paints[at] is none)
    offers = unpainted.map(noun => {
      choice = free.find_min_by(paint => distance(colors[noun], paint, markers))
        else panic("a paint is free")
      (noun, choice)
    })

    (noun, choice) =
      offers.min_by(((noun, choice)) => distance(colors[noun], free[choice], markers)) else return
    paints[noun] = free.remove(choice)
  }
}

// It's four times the true distance, which keeps a mix's mean exact in whole numbers.
fn distance(color: Rgb, paint: Paint, markers: [Marker]) -> Int {
  (first, second) = paint.markers()
  (one, other) = (markers[first].color, markers[second].color)
  red = 2 * Int(color.red) - one.red - other.red
  green = 2 * Int(color.green) - one.green - other.green
  blue = 2 * Int(color.blue) - one.blue - other.blue
  red * red + green * green + blue * blue
}
