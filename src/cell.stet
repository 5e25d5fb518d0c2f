// A number together with how a table wrote it, so that a card can quote it or round it.
import decimal
import ./number { Number }

pub type Cell { pub readonly written: Text, pub readonly number: Number }

pub fn Cell.read(text: Str) -> Cell? {
  claim result?.number == Number.read(text)
  claim if result is some(cell) { cell.written == text }

  Cell { written: text, number: try Number.read(text) }
}

pub type Decimals = Int where 0 <= it <= 9

// `nearest` takes a half away from zero, and `floor` never gives a higher number.
pub type Rounding = nearest | floor

// Rewrites a cell that has more decimals than that. Any exponent stays as it's written, and the
// part before it is rounded. If that part is smaller than 1, its decimals are counted from after
// its first nonzero digit, since the exponent may make it large.
pub fn Cell.rounded(self, decimals: Decimals, rounding: Rounding) -> Cell {
  parts = decimal.split(@written) else panic("every cell was read as a number")
  exponent = @written.trim_start_chars(before_exponent)
  is_small =
    not exponent.is_empty() and @number.sign != 0 and parts.whole.trim_chars("0").is_empty()
  places = decimals + if is_small { parts.fraction.skip(0, "0") + 1 } else { 0 }
  if parts.fraction.size <= places { return self }

  dropped = parts.fraction[places..]
  is_away_from_zero = match rounding {
    :nearest => dropped[0] >= '5'
    :floor => parts.is_negative and dropped.bytes.any(digit => digit != '0')
  }

  // The zero in front takes any carry.
  kept = "0{parts.whole}{parts.fraction[..places]}"
  digits = if is_away_from_zero { plus_one(kept) } else { kept }
  significant = digits.trim_start_chars("0")
  var unsigned = significant.pad_start(places + 1, '0')
  if places > 0 { unsigned.insert(unsigned.size - places, ".") }

  sign = if parts.is_negative and not significant.is_empty() { "-" } else { "" }
  Cell.read("{sign}{unsigned}{exponent}") else panic("a rounded cell is a number")
}

const before_exponent = ascii_set("+-.0123456789")

// The digits mustn't all be nines.
fn plus_one(digits: Str) -> Text {
  at = digits.trim_end_chars("9").size - 1
  "{digits[..at]}{Char(digits[at] + 1)}".pad_end(digits.size, '0')
}
