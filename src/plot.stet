// A sheet of pen strokes, in millimeters, and the SVG that a plotter takes.
import markup
import ./geometry { Line, Point }
import ./ink { Ink }
import ./loading { Layer }

pub table Paper | width: F64 | height: F64 {
  a4            | 210        | 297
  a3            | 297        | 420
  a2            | 420        | 594
  a1            | 594        | 841
}

// A plotter can't reach the very edge.
const margin = 5.0

// A pen can't show anything finer.
const precision = 0.03

pub fn Paper.is_in_reach(self, at: Point) -> Bool {
  margin <= at.x <= @width - margin and margin <= at.y <= @height - margin
}

pub type Plot { pub readonly paper: Paper, pub readonly strokes: Map<Ink, List<Line>> }

pub fn Plot.new(paper: Paper) -> Plot { Plot { paper, strokes: Map() } }

pub fn Plot.draw(edit self, ink: Ink, line: Line) {
  require line.size >= 2
  require line.all(at => @paper.is_in_reach(at))

  @strokes.get_or_insert(ink, []).push(geometry.simplified(line, precision))
}

pub fn Plot.svg(self, title: Str, description: Str, layers: [Layer]) -> Text {
  // No stroke is left without a pen, and no pen is loaded for an ink that isn't on the sheet.
  require Set.of(layers.flat_map(layer => layer.inks)) == Set.of(@strokes.keys())

  groups = List.filled_by(layers.size, at => @group(at + 1, layers[at]))

  // The background is a style and not a rectangle, which a plotter would trace.
  page: Html = """
    <svg xmlns="http://www.w3.org/2000/svg" xmlns:inkscape="http://www.inkscape.org/namespaces/inkscape" width="{@paper.width}mm" height="{@paper.height}mm" viewBox="0 0 {@paper.width} {@paper.height}" style="background:#fffdf7">
    <title>{title}</title>
    <desc>{description}</desc>
    {groups}</svg>

    """
  page.xml()
}

// Each stroke is a path of its own, so that overlapping strokes darken on a screen as they do on
// paper.
fn Plot.group(self, number: Int, layer: Layer) -> Html {
  var paths = List<Html>()
  for drawn in layer.inks {
    for line in @strokes[drawn] { paths.push("<path d=\"{path_data(line)}\"/>\n") }
  }

  pen = layer.pen
  label = markup.attribute_text(layer.label(number))
  """
    <g id="layer{number}" inkscape:groupmode="layer" inkscape:label="{label}" fill="none" stroke="{pen.color.hex()}" stroke-width="{pen.width}" stroke-opacity="{pen.opacity}" stroke-linecap="round" stroke-linejoin="round" style="mix-blend-mode:multiply">
    {paths}</g>

    """
}

fn path_data(line: Line) -> Text {
  "M" + line.map(at => "{at.x.to_fixed(2)} {at.y.to_fixed(2)}").join("L")
}
