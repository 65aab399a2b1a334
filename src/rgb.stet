// A color, whether it's one of the program's own or that of somebody's marker.

pub data Rgb { red: u8, green: u8, blue: u8 }

// Takes its six hex digits as a number, such as 0x00b0f0.
pub fn of(number: Int) -> Rgb {
  require 0 <= number <= 0xffffff

  Rgb { red: u8(number / 65536), green: u8(number / 256 % 256), blue: u8(number % 256) }
}

// Reads # and six hex digits, in either case.
pub fn read_hex(hex: Str) -> Rgb? {
  digits = try hex.strip_prefix("#")
  if digits.size != 6 { return none }
  of(try digits.parse_digits(16))
}

pub fn Rgb.hex(self) -> Text { "#{@red.hex(2)}{@green.hex(2)}{@blue.hex(2)}" }

pub fn Rgb.lightness(self) -> Int { 3 * Int(@red) + 6 * Int(@green) + @blue }

// It wouldn't show on the paper.
pub fn Rgb.is_white(self) -> Bool { @red >= 240 and @green >= 240 and @blue >= 240 }
