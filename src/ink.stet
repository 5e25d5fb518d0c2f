// What all the frames share: their size, the film's tones, and how numbers and names are lettered.
import decimal
import markup
import unicode

pub const frame_width = 480
pub const frame_height = 680

pub const black = "#1c150e"
pub const brown = "#6f5a3e"
pub const tan = "#c4ae86"
pub const cream = "#f6ecd2"

// How many columns of a long name are kept at each end. Any more would be too small to read.
const name_start = 24
const name_end = 23

// Writes hundredths of a pixel as pixels, with no rounding.
pub fn exact(hundredths: Int) -> Text { decimal.text(hundredths, 2).without_trailing_zeros() }

pub fn point(x: F64, y: F64) -> Text { "{x.round_to(1)} {y.round_to(1)}" }

// Returns a group's or a column's name on one line.
pub fn in_full(name: Str) -> Text {
  if name.is_empty() { "(unnamed)" } else { unicode.words(name).join(" ") }
}

// Returns the name as it's shown.
pub fn label(name: Str) -> Text {
  whole = in_full(name)
  if unicode.display_width(whole) <= name_start + 1 + name_end { return whole }
  "{unicode.truncate(whole, name_start, "")}…{unicode.truncate_start(whole, name_end, "")}"
}

// Returns a key that texts share if they read the same. A viewer can't see an invisible character,
// how an accent, a symbol, a ligature or a hyphen was typed, or which character was replaced
// because SVG forbids it.
pub fn appearance(text: Str) -> Text {
  var visible = ""
  for c in text.chars {
    is_invisible = unicode.is_default_ignorable(c) or c is '\u{7f}'..='\u{9f}'
    if not is_invisible { visible.push_char(c) }
  }

  plain = unicode.nfkc(visible).replace("\u{2010}", "-")  // By then, U+2011 is U+2010 too.
  lettered: Html = "{unicode.words(plain).join(" ")}"
  lettered.xml()
}

// Estimates how wide the text is, in ems. The viewer picks the font, so this errs on the wide side.
pub fn ems(text: Str) -> F64 {
  var total = 0.0
  for c in text.chars {
    total += match c {
      ' ' | '.' | ',' | '!' | 'i' | 'j' | 'l' | 't' | 'f' | 'r' => 0.36
      'm' | 'w' | 'M' | 'W' => 0.98
      'A'..='Z' => 0.74
      '!'..='~' => 0.58
      else => 0.66 * F64(unicode.char_width(c))
    }
  }

  total
}

// Returns the font size, at most `largest`, at which the text fits in `room` pixels.
pub fn size_to_fit(text: Str, largest: Int, room: Int) -> F64 {
  min(F64(largest), F64(room) / max(ems(text), 1.0))
}

// Returns a line that's centered on x = 0, and shrinks it if it's wider than `room`.
pub fn line(text: Str, y: Int, size: Int, room: Int = 370) -> Html {
  "<text y=\"{y}\" font-size=\"{size_to_fit(text, size, room).to_fixed(1)}\">{text}</text>"
}

expect exact(42200) == "422" and exact(7201) == "72.01" and exact(-50) == "-0.5"
expect label("") == "(unnamed)" and label("two\n lines") == "two lines"
expect label("x".repeat(99)) == "{"x".repeat(24)}…{"x".repeat(23)}"
expect label("x".repeat(48)) == "x".repeat(48)
