// Which pens to load, in what order, and what each one draws. The SVG and the list of its layers
// are both made from this, so that they agree.
import ./ink { Ink, Pen }
import ./lexicon { Noun }
import ./marker { Marker }
import ./palette { Paint }

// The pen draws every stroke of each of these inks.
pub data Layer { pen: Pen, inks: List<Ink> }

// Plotter software picks a layer by the number that starts its label.
pub fn Layer.label(self, number: Int) -> Text { "{number} {@pen.name} {@pen.kind.name}" }

fn in_usual_pen(only: Ink) -> Layer { Layer { pen: only.pen(), inks: [only] } }

// The lines come last, so that no wet marker drags them.
fn fineliners() -> List<Layer> { [in_usual_pen(:gray), in_usual_pen(:black)] }

// Each noun has a marker of its usual color.
pub fn usual(nouns: [Noun]) -> List<Layer> {
  Noun.all.filter(noun => nouns.has(noun)).map(noun => in_usual_pen(:paint(noun))) + fineliners()
}

// `has_white` says that there were white markers too, which didn't count.
pub data TooFew { needed: Int, has_white: Bool }

// Takes the nouns in the sentence's order.
pub fn with_markers(nouns: [Noun], owned: [Marker]) -> List<Layer> {
  // It goes as if the white markers weren't there.
  spec usable = owned.filter(one => not one.color.is_white())
  claim fails == (palette.capacity(usable.size) < nouns.size)

  // Each marker in the order has one layer, and the fineliners have the only others. A marker draws
  // the whole of each noun whose paint it's in, and nothing else.
  claim if succeeds {
    shares = palette.share_out(nouns, usable)
    loaded = loading_order(shares, usable)
    result.size == loaded.size + 2
      and result[loaded.size].inks == [Ink.gray]
      and result[loaded.size + 1].inks == [Ink.black]
      and every number, position in loaded {
        identical(result[number].pen, usable[position].pen())
          and draws_its_nouns(result[number].inks, position, nouns, shares)
      }
  }

  markers = owned.filter(one => not one.color.is_white())
  needed = palette.markers_needed(nouns.size)
  if markers.size < needed { fail TooFew { needed, has_white: markers.size < owned.size } }

  paints = palette.share_out(nouns, markers)
  order = loading_order(paints, markers)
  order.map(at => Layer { pen: markers[at].pen(), inks: inks_of(at, nouns, paints) }) + fineliners()
}

// The positions of the markers that are needed. Light ones go first, so that their tips stay clean.
fn loading_order(paints: [Paint], markers: [Marker]) -> List<Int> {
  claim every at in result { 0 <= at < markers.size }
  claim every at in 0..markers.size { result.has(at) == paints.any(paint => paint.has(at)) }
  claim result.all_distinct(at => at)
  claim every next in 1..result.size {
    markers[result[next - 1]].color.lightness() >= markers[result[next]].color.lightness()
  }

  used = List.filled_by(markers.size, at => at).filter(at => paints.any(paint => paint.has(at)))
  used.sorted_by(at => -markers[at].color.lightness())
}

spec fn draws_its_nouns(inks: [Ink], position: Int, nouns: [Noun], paints: [Paint]) -> Bool {
  paints.size >= nouns.size
    and inks == range_list(0, nouns.size)
      .filter(at => paints[at].has(position))
      .map(at => Ink.paint(nouns[at]))
}

// What the marker at this position draws, alone or as half of a mix.
fn inks_of(position: Int, nouns: [Noun], paints: [Paint]) -> List<Ink> {
  require paints.size == nouns.size
  claim draws_its_nouns(result, position, nouns, paints)

  var inks = List<Ink>()
  for at, noun in nouns {
    invariant draws_its_nouns(inks, position, nouns[..at], paints)

    if paints[at].has(position) { inks.push(:paint(noun)) }
  }

  inks
}

pub fn listing(layers: [Layer]) -> Text {
  var text = ""
  for at, layer in layers {
    nouns = layer.inks.filter_map(drawn => entry(drawn, at, layers))
    text.add(layer.label(at + 1))
    if not nouns.is_empty() { text.add(": {nouns.join(", ")}") }
    text.add("\n")
  }

  text
}

// Names the ink's noun as the layer at `own` lists it, with any other pen that draws it too.
fn entry(drawn: Ink, own: Int, layers: [Layer]) -> Text? {
  :paint(noun) = drawn else return none
  for at, other in layers {
    if at != own and other.inks.has(drawn) { return "{noun.plain} (with {other.pen.name})" }
  }

  "{noun.plain}"
}
