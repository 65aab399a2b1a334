// The markers that somebody owns, and the file that lists them.
import ./ink { Pen }
import ./rgb { Rgb }

pub data Marker { name: Text, color: Rgb }

pub fn Marker.pen(self) -> Pen {
  // A marker can only draw as a pen, so no noun is painted with a white one, alone or in a mix.
  proved require not @color.is_white()

  ink.marker(@name, @color)
}

pub table Problem | message: LogLine {
  malformed       | "expected #, six hex digits, a space and a printable name"
  repeated_name   | "an earlier marker has this name"
  repeated_color  | "an earlier marker has this color"
}

pub data BadLine { number: Int, problem: Problem }

const byte_order_mark = "\u{feff}"

// Takes bytes, so that a line which isn't UTF-8 is reported by its number like any other.
pub fn read_all(file: [u8]) -> List<Marker> {
  var markers = List<Marker>(), names = Set<Text>(), colors = Set<Rgb>(), number = 0
  for line in (file.strip_prefix(byte_order_mark) else file).split('\n') {
    number += 1
    if line.trim().is_empty() { continue }
    marker = read_one(line.trim()) else fail BadLine { number, problem: :malformed }
    if names.has(marker.name) { fail BadLine { number, problem: :repeated_name } }
    if colors.has(marker.color) { fail BadLine { number, problem: :repeated_color } }
    names.add(marker.name)
    colors.add(marker.color)
    markers.push(marker)
  }

  markers
}

fn read_one(trimmed_line: [u8]) -> Marker? {
  text = try trimmed_line.utf8()
  (hex, some(rest)) = text.cut(' ') else return none
  name = rest.trim_chars(" ")
  if not name.chars.all(is_printable) { return none }
  Marker { name, color: try rgb.read_hex(hex) }
}

// An SVG can't hold the last two, so its label would differ from the one that's listed.
fn is_printable(letter: Char) -> Bool {
  not letter.is_unsafe_to_print() and letter is not '\u{fffe}' | '\u{ffff}'
}
