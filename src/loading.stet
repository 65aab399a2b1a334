// Which pens to load, in what order, and what each one draws. The SVG and the list of its layers
// are both made from this, so that they agree.
import ./ink { Ink, Pen }
import ./lexicon { Noun }
import ./marker { Marker }
import ./palette { Paint }

// The pen draws every stroke of each of these inks.
pub data Layer { pen: Pen, inks: List<Ink> }

// Plotter software picks a layer by the number that starts its label.
pub fn Layer.label(self, number: Int) -> Text { "{number} {@pen.name} {@pen.kind.name}" }

fn in_usual_pen(only: Ink) -> Layer { Layer { pen: only.pen(), inks: [only] } }

// The lines come last, so that no wet marker drags them.
fn fineliners() -> List<Layer> { [in_usual_pen(:pencil), in_usual_pen(:black)] }

// Each noun has a marker of its usual color.
pub fn usual(nouns: [Noun]) -> List<Layer> {
  Noun.all.filter(noun => nouns.has(noun)).map(noun => in_usual_pen(:paint(noun))) + fineliners()
}

// Takes the nouns in the sentence's order. Light markers go first, so that their tips stay clean.
pub fn with_markers(nouns: [Noun], markers: [Marker]) -> List<Layer> {
  paints = palette.share_out(nouns, markers)
  used = List.filled_by(markers.size, at => at).filter(at => paints.any(paint => paint.has(at)))
  in_order = used.sorted_by(at => -markers[at].color.lightness())
  in_order.map(at => Layer { pen: markers[at].pen(), inks: inks_of(at, nouns, paints) })
    + fineliners()
}

// What the marker at this position draws, alone or as half of a mix.
fn inks_of(position: Int, nouns: [Noun], paints: [Paint]) -> List<Ink> {
  var inks = List<Ink>()
  for at, noun in nouns {
    if paints[at].has(position) { inks.push(:paint(noun)) }
  }

  inks
}

pub fn listing(layers: [Layer]) -> Text {
  var text = ""
  for at, layer in layers {
    nouns = layer.inks.filter_map(drawn => entry(drawn, at, layers))
    text.add(layer.label(at + 1))
    if not nouns.is_empty() { text.add(": {nouns.join(", ")}") }
    text.add("\n")
  }

  text
}

// Names the ink's noun as the layer at `own` lists it, with any other pen that draws it too.
fn entry(drawn: Ink, own: Int, layers: [Layer]) -> Text? {
  :paint(noun) = drawn else return none
  for at, other in layers {
    if at != own and other.inks.has(drawn) { return "{noun.plain} (with {other.pen.name})" }
  }

  "{noun.plain}"
}
