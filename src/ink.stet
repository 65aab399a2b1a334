// The pens. Each noun owns a color, and the two pens that draw lines belong to nobody.
import ./geometry { Line }
import ./lexicon { Noun }
import ./rgb { Rgb }

// What a stroke is drawn in: a noun's paint, or a fineliner's gray or black. Which `Pen` draws each
// is settled later, in ./loading.
pub type Ink = paint(Noun) | gray | black

// One stroke of one pen.
pub data Mark { ink: Ink, line: Line }

pub fn Ink.marks(self, lines: [Line]) -> List<Mark> { lines.map(line => Mark { ink: self, line }) }

pub type Hue = red | pink | orange | yellow | brown | green | blue | violet

pub data Color { name: Str, rgb: Rgb, hue: Hue }

fn color(name: Str, digits: Int, hue: Hue) -> Color { Color { name, rgb: rgb.of(digits), hue } }

pub table color_of(noun: Noun) -> Color {
  :king         => color("crimson", 0xe0103a, :red)
  :umbrella     => color("vermilion", 0xff3d1a, :red)
  :sofa         => color("wine", 0xa81450, :red)
  :aunt         => color("magenta", 0xf0209a, :pink)
  :pig          => color("rose", 0xff7f9f, :pink)
  :ladder       => color("orange", 0xff7a00, :orange)
  :snail        => color("coral", 0xff8860, :orange)
  :pretzel      => color("ochre", 0xd18400, :orange)
  :goose        => color("gold", 0xffbe00, :yellow)
  :boot         => color("lemon", 0xecdf00, :yellow)
  :dachshund    => color("sienna", 0xb04a12, :brown)
  :owl          => color("umber", 0x86602c, :brown)
  :cuckoo_clock => color("olive", 0x8f9410, :brown)
  :frog         => color("lime", 0x62c800, :green)
  :cactus       => color("emerald", 0x009a44, :green)
  :cook         => color("mint", 0x22d9a0, :green)
  :watering_can => color("teal", 0x009c98, :green)
  :sailor       => color("ultramarine", 0x1648e8, :blue)
  :bathtub      => color("sky", 0x28bcff, :blue)
  :elephant     => color("cornflower", 0x6a90e8, :blue)
  :bicycle      => color("petrol", 0x0078b4, :blue)
  :plum_cake    => color("plum", 0x9018a8, :violet)
  :witch        => color("violet", 0x6334ee, :violet)
  :piano        => color("lilac", 0xc078f5, :violet)
}

pub type Kind = marker | fineliner

// A real pen has one width, in millimeters, and one opacity, so a stroke can't choose its own.
pub data Pen { name: Text, kind: Kind, color: Rgb, width: F64, opacity: F64 }

pub fn marker(name: Str, color: Rgb) -> Pen {
  Pen { name, kind: :marker, color, width: 1.5, opacity: 0.3 }
}

// The pen that usually draws it.
pub fn Ink.pen(self) -> Pen {
  match self {
    :paint(noun) => marker(color_of(noun).name, color_of(noun).rgb)
    :gray => Pen { name: "gray", kind: :fineliner, color: rgb.of(0x4a4650), width: 0.3, opacity: 1 }
    :black => Pen {
      name: "black",
      kind: :fineliner,
      color: rgb.of(0x17131c),
      width: 0.45,
      opacity: 1,
    }
  }
}

test "no two inks are the same" {
  inks = Noun.all.map(noun => Ink.paint(noun)) + [Ink.gray, Ink.black]
  expect Set.of(inks.map(ink => ink.pen().color)).size == Noun.all.size + 2
  expect Set.of(inks.map(ink => ink.pen().name)).size == Noun.all.size + 2
}
