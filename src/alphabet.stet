// A hand-drawn alphabet of single strokes. Small letters are 10 high, and capitals 16.
import random
import ./geometry { Line, Point, Pose, point }
import ./notation

table strokes_of(letter: Char) -> Str? {
  'a'  => "~ 6.8,8.5 4,10 1,8 0,4 2,0 5,1.2 7,5; ~ 7.1,10 7,3 8.2,0"
  'b'  => "0.2,16 0,0; ~ 0,6 3.2,10 6.4,8.4 7,4 4.4,0.2 0,1"
  'c'  => "~ 6.4,8.4 4,10 1,8.3 0,4.5 1.4,0.8 4,0 6.6,1.6"
  'd'  => "~ 6.8,8.5 4,10 1,8 0,4 2,0 5,1.2 7,5; ~ 7.2,16 7,3 8.2,0"
  'e'  => "~ 0.2,4.8 4,5.2 6.6,7 5.4,9.5 3,9.9 0.6,7.5 0,4 1.7,0.6 4.3,0 7,1.7"
  'f'  => "~ 6,15.2 4.2,16 2.4,13.6 2.2,7 2.2,-1; 0,9.4 5.4,9.8"
  'g'  => "~ 6.8,8.5 4,10 1,8 0,4 2,0.3 5,1.3 7,5; ~ 7.1,10 7,0 5.8,-4 3.2,-5 0.6,-3.6"
  'h'  => "0.2,16 0,0; ~ 0,5.5 2.2,9 4.8,10 6.6,7.5 6.8,0"
  'i'  => "~ 0.4,10 0.3,3 1,0; o 0.5,13.6 0.35,0.35"
  'j'  => "~ 3,10 3,0 2.2,-4 0,-5; o 3,13.6 0.35,0.35"
  'k'  => "0.2,16 0,0; 6,10.2 0.2,4.4; 2.2,6.2 6.6,0"
  'l'  => "~ 0.2,16 0,4 0.6,0.7 2.4,0.2"
  'm'  => "0,10 0.2,0; ~ 0.2,6 2,9.3 4,9.9 5.4,7.5 5.5,0; ~ 5.5,6 7.3,9.3 9.4,9.9 10.8,7.5 11,0"
  'n'  => "0,10 0.2,0; ~ 0.2,5.5 2.3,9 4.8,10 6.6,7.5 6.8,0"
  'o'  => "~ 4,10 1,8.4 0,4.6 1.3,0.9 3.8,0 6.4,1.6 7.3,5.2 6,9 3,9.9"
  'p'  => "0,10 0.2,-5; ~ 0.1,6 3.2,10 6.4,8.4 7,4 4.4,0.2 0.1,1"
  'q'  => "~ 6.8,8.5 4,10 1,8 0,4 2,0 5,1.2 7,5; 7.1,10 7,-5"
  'r'  => "0,10 0.2,0; ~ 0.2,5.5 1.8,8.8 3.8,10 5.4,9.3"
  's'  => "~ 5.6,8.8 3.2,10 0.7,8.6 1.2,6.1 4.6,4.4 5.9,2.1 3.4,0 0,1.3"
  't'  => "~ 2.2,14.4 2,4 2.8,0.5 5.4,0.6; 0,9.6 5.4,10"
  'u'  => "~ 0.1,10 0.1,3 2,0 4.8,1.2 6.8,5; ~ 6.9,10 6.8,3 7.8,0"
  'v'  => "0,10 3.4,0 7,10.2"
  'w'  => "0,10 2.6,0 5.4,8.4 8.2,0 11,10.2"
  'x'  => "0,10 6.6,0; 6.4,10 0,0"
  'y'  => "0,10 3.7,0.6; ~ 7,10 3.8,0.6 2.2,-3.6 0,-5"
  'z'  => "0.3,9.8 6.4,10 0,0 6.8,0.2"
  'ß'  => "~ 0,-1 0.1,11 1.4,15 4,16 6.2,13.6 5.4,10.8 3,9.2! 6.6,7.4 7.6,3.8 5.6,0.4 2.8,0.5"
  'A'  => "0,0 5.4,16 10.6,0; 1.6,5.2 9.2,5.6"
  'B'  => "0.2,16 0,0; ~ 0,15.7 5,15.8 7.6,12.8 6,9.6 2.4,8.6! 7,7.6 8.8,4.2 6,0.5 0,0"
  'C'  => "~ 10,13.6 6.4,16 2,13.8 0,8 1.8,2 6,0 10.2,2.4"
  'D'  => "0.3,16 0.2,0; ~ 0,16 6,14.8 10,8.6 7,1.8 0,0"
  'E'  => "8,16.2 0.2,16 0,0 8.4,0.2; 0,8.3 6.4,8.6"
  'F'  => "8.2,16.2 0.2,16 0,0; 0,8.3 6.2,8.6"
  'G'  => "~ 10,13.8 6.4,16 2,13.8 0,8 1.8,2 6,0 9.8,2.2 10.8,7! 6,6.8"
  'H'  => "0.2,16 0,0; 9.4,16 9.2,0; 0,8 9.3,8.5"
  'I'  => "0.2,16 0,0"
  'J'  => "~ 6,16 6,5 5,1 2.6,0 0,2.4"
  'K'  => "0.2,16 0,0; 8.6,16 0.2,7; 2.8,9.6 9.4,0"
  'L'  => "0.2,16 0,0 7.8,0.3"
  'M'  => "0,0 1,16 6.4,4 11.8,16 12.8,0"
  'N'  => "0,0 0.2,16 9.6,0 9.8,16"
  'O'  => "~ 6.4,16 1.8,13.6 0,7.6 2,1.8 6,0 10,2.4 11.4,8.4 9.4,14.2 5,15.8"
  'P'  => "0.2,16 0,0; ~ 0,15.7 5.4,15.8 8.4,12.2 6,7.8 0.2,6.8"
  'Q'  => "~ 6.4,16 1.8,13.6 0,7.6 2,1.8 6,0 10,2.4 11.4,8.4 9.4,14.2 5,15.8; 6.6,4 11.6,-1.6"
  'R'  => "0.2,16 0,0; ~ 0,15.7 5.4,15.8 8.2,12.4 6,8.6 2,7.6! 9,0"
  'S'  => "~ 8.4,14 5,16 1.2,14.4 1,10.6 4.6,8.3 8.2,5.8 8,1.8 4.2,0 0,2.2"
  'T'  => "0,15.8 11,16.2; 5.5,16 5.3,0"
  'U'  => "~ 0,16 0,6 1.4,1.4 4.8,0 8.2,1.4 9.6,6 9.6,16"
  'V'  => "0,16 5.2,0 10.6,16"
  'W'  => "0,16 3.6,0 7.6,12.6 11.6,0 15.4,16"
  'X'  => "0,16 9.6,0; 9.4,16 0,0"
  'Y'  => "0,16 4.8,7.6 9.8,16; 4.8,7.6 4.7,0"
  'Z'  => "0.3,15.8 9,16 0,0 9.4,0.2"
  '0'  => "o 4,7.5 4,7.5"
  '1'  => "0,11 4,15 4,0"
  '2'  => "~ 0.4,12 3.6,15 7,12.4 5.4,7.4 0,0! 7.8,0.2"
  '3'  => "~ 0.6,13.2 4,15 6.8,12.2 3,8.2! 7.4,4.8 4,0 0,1.8"
  '4'  => "4.6,15 0,4.4 8.4,4.6; 6,9.6 6,0"
  '5'  => "~ 7,15! 1.4,15! 0.8,8.4! 4.6,9.2 7.4,5.2 4.2,0.2 0,1.6"
  '6'  => "~ 6,15 1.6,11 0,4.6 3.6,0 7.4,4.2 4.2,8.6 0.3,6"
  '7'  => "0,14.8 7.8,15 2.6,0; 2.4,7.4 7.6,7.6"
  '8'  => "o 3.8,11.6 3,3.4; o 3.8,4.1 3.8,4.1"
  '9'  => "~ 7.2,9.6 3.4,6.8 0,10.8 3.6,15 7.3,10.8 6,4 1.6,0"
  ','  => "~ 1.2,1.2 1.2,-1 0,-3.4"
  '.'  => "o 0.7,0.7 0.7,0.7; o 0.7,0.7 0.25,0.25"
  '!'  => "0.7,16 0.5,5; o 0.5,0.6 0.45,0.45"
  '?'  => "~ 0,13 3.4,16 7,13.2 5.4,9.6 3.4,7.4 3.4,4.8; o 3.4,0.6 0.45,0.45"
  '-'  => "0,5.2 4,5.5"
  else => none
}

// An umlaut's vowel, and its dots.
table umlaut(letter: Char) -> (Char, Str)? {
  'ä'  => ('a', low_dots)
  'ö'  => ('o', low_dots)
  'ü'  => ('u', low_dots)
  'Ä'  => ('A', high_dots)
  'Ö'  => ('O', high_dots)
  'Ü'  => ('U', high_dots)
  else => none
}

const low_dots = "o 1.8,13.4 0.35,0.35; o 5.6,13.4 0.35,0.35"
const high_dots = "o 3,19.4 0.35,0.35; o 7.8,19.4 0.35,0.35"
const space_width = 4.0

type Glyph { lines: List<Line>, width: F64 }

const glyphs: Map<Char, Glyph> = read_glyphs()

fn read_glyphs() -> Map<Char, Glyph> {
  var all = Map<Char, Glyph>()
  all[' '] = Glyph { lines: [], width: space_width }
  for code in 0..256 {
    letter = Char(u8(code))
    (base, dots) = umlaut(letter) else (letter, "")
    strokes = strokes_of(base) else continue
    lines = notation.lines(if dots.is_empty() { strokes } else { "{strokes}; {dots}" })
    all[letter] = Glyph { lines, width: geometry.bounds(lines.flat_map(line => line)).right }
  }

  all
}

fn glyph(letter: Char) -> read Glyph {
  glyphs.get(letter) else panic("the alphabet has every letter that's used")
}

// `scale` 1 makes a capital 16 high. A bold letter is written twice.
pub data Style { scale: F64, slant: F64 = 0, is_bold: Bool = false, letter_gap: F64 = 2.3 }

pub fn Style.width(self, text: Str) -> F64 {
  var total = -@letter_gap
  for letter in text.chars { total += glyph(letter).width + @letter_gap }
  total * @scale
}

// Writes text with the middle of its baseline at `center`. No two letters come out quite alike.
pub fn Style.write(self, text: Str, center: Point, edit rng: random.Rng) -> List<Line> {
  var lines = List<Line>(), left = center.x - @width(text) / 2
  for letter in text.chars {
    shape = glyph(letter)
    pose = Pose {
      at: point(left, center.y + (rng.float() - 0.5) * @scale),
      scale: @scale * (0.96 + 0.08 * rng.float()),
      angle: (rng.float() - 0.5) * 0.07,
    }

    for stroke in shape.lines {
      line = pose.line(stroke.map(at => point(at.x - at.y * @slant, at.y)))
      if @is_bold { lines.push(line.map(at => at + point(0.62, 0.2) * @scale)) }
      lines.push(line)
    }

    left += (shape.width + @letter_gap) * @scale
  }

  lines
}

test "writing fills the width that was measured for it" (seed: Int) {
  var rng = random.new(seed)
  style = Style { scale: 0.5 }
  text = "Zwölf Boxkämpfer jagen Viktor quer über den großen Sylter Deich, 1234567890-mal."
  box = geometry.bounds(style.write(text, point(100, 50), edit rng).flat_map(line => line))
  expect box.width().is_near(style.width(text), 1)
  expect box.center().x.is_near(100, 0.5)
  expect 41 < box.top < 43 and 52 < box.bottom < 53.2
}

test "an umlaut is its vowel with two dots" {
  expect glyph('ü').lines.size == glyph('u').lines.size + 2
}
