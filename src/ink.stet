// The pens. Each noun owns a color, and the two pens that draw lines belong to nobody.
import ./geometry { Line }
import ./lexicon { Noun }

pub type Ink = paint(Noun) | pencil | black

// One stroke of one pen.
pub data Mark { ink: Ink, line: Line }

pub fn Ink.marks(self, lines: [Line]) -> List<Mark> { lines.map(line => Mark { ink: self, line }) }

pub type Hue = red | pink | orange | yellow | brown | green | blue | violet

pub data Color { name: Str, hex: Str, hue: Hue }

fn color(name: Str, hex: Str, hue: Hue) -> Color { Color { name, hex, hue } }

pub table color_of(noun: Noun) -> Color {
  :king         => color("crimson", "#e0103a", :red)
  :umbrella     => color("vermilion", "#ff3d1a", :red)
  :sofa         => color("wine", "#a81450", :red)
  :aunt         => color("magenta", "#f0209a", :pink)
  :pig          => color("rose", "#ff7f9f", :pink)
  :ladder       => color("orange", "#ff7a00", :orange)
  :snail        => color("coral", "#ff8860", :orange)
  :pretzel      => color("ochre", "#d18400", :orange)
  :goose        => color("gold", "#ffbe00", :yellow)
  :boot         => color("lemon", "#ecdf00", :yellow)
  :dachshund    => color("sienna", "#b04a12", :brown)
  :owl          => color("umber", "#86602c", :brown)
  :cuckoo_clock => color("olive", "#8f9410", :brown)
  :frog         => color("lime", "#62c800", :green)
  :cactus       => color("emerald", "#009a44", :green)
  :cook         => color("mint", "#22d9a0", :green)
  :watering_can => color("teal", "#009c98", :green)
  :sailor       => color("ultramarine", "#1648e8", :blue)
  :bathtub      => color("sky", "#28bcff", :blue)
  :elephant     => color("cornflower", "#6a90e8", :blue)
  :bicycle      => color("petrol", "#0078b4", :blue)
  :plum_cake    => color("plum", "#9018a8", :violet)
  :witch        => color("violet", "#6334ee", :violet)
  :piano        => color("lilac", "#c078f5", :violet)
}

pub type Kind = marker | fineliner

// A real pen has one width, in millimeters, and one opacity, so a stroke can't choose its own.
pub data Pen { name: Text, kind: Kind, hex: Text, width: F64, opacity: F64 }

pub fn marker(name: Str, hex: Str) -> Pen {
  Pen { name, kind: :marker, hex, width: 1.5, opacity: 0.3 }
}

// The pen that usually draws it.
pub fn Ink.pen(self) -> Pen {
  match self {
    :paint(noun) => marker(color_of(noun).name, color_of(noun).hex)
    :pencil => Pen { name: "gray", kind: :fineliner, hex: "#4a4650", width: 0.3, opacity: 1 }
    :black => Pen { name: "black", kind: :fineliner, hex: "#17131c", width: 0.45, opacity: 1 }
  }
}

test "no two inks are the same" {
  inks = Noun.all.map(noun => Ink.paint(noun)) + [Ink.pencil, Ink.black]
  expect Set.of(inks.map(ink => ink.pen().hex)).size == Noun.all.size + 2
  expect Set.of(inks.map(ink => ink.pen().name)).size == Noun.all.size + 2
}
