// Which pens to load, in what order, and what each one draws. The SVG and the list of its layers
// are both made from this, so that they agree.
import ./ink { Ink, Pen }
import ./lexicon { Noun }

// The pen draws every stroke of each of these inks.
pub data Layer { pen: Pen, inks: List<Ink> }

// Plotter software picks a layer by the number that starts its label.
pub fn Layer.label(self, number: Int) -> Text { "{number} {@pen.name} {@pen.kind.name}" }

fn in_usual_pen(only: Ink) -> Layer { Layer { pen: only.pen(), inks: [only] } }

// The lines come last, so that no wet marker drags them.
fn fineliners() -> List<Layer> { [in_usual_pen(:pencil), in_usual_pen(:black)] }

// Each noun has a marker of its usual color.
pub fn usual(nouns: [Noun]) -> List<Layer> {
  Noun.all.filter(noun => nouns.has(noun)).map(noun => in_usual_pen(:paint(noun))) + fineliners()
}

pub fn listing(layers: [Layer]) -> Text {
  var text = ""
  for at, layer in layers {
    nouns = layer.inks.filter_map(drawn => if drawn is :paint(noun) { noun.plain } else { none })
    text.add(layer.label(at + 1))
    if not nouns.is_empty() { text.add(": {nouns.join(", ")}") }
    text.add("\n")
  }

  text
}
