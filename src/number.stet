// Numbers as a table's cells write them. They're kept exactly, so that a card can quote one, and so
// that two long numbers which would be the same float still have their true order.
import decimal

// How many digits of a table's largest number are kept when its numbers become levels.
pub const level_digits = 12
pub const max_level = 1_000_000_000_000

// A number as a whole count of some power of ten, which all of a table's numbers share. Arithmetic
// is done on levels.
pub type Level = Int where -max_level <= it <= max_level

// The library gives this for any exponent that's larger, so the true one is no longer known.
const saturated_exponent = 1 << 56

// The value is sign × 0.digits × 10^magnitude.
pub type Number {
  pub readonly written: Text,
  pub readonly sign: Int,
  pub readonly magnitude: Int,
  digits: Text,  // with no zero at either end
}

// Reads text such as "12", "-.5" or "1.2e-7".
pub fn Number.read(text: Str) -> Number? {
  claim if result is some(number) { number.written == text }

  parts = try decimal.split(text)
  if parts.exponent.abs() == saturated_exponent { return none }
  (digits, last_power) = parts.significant()
  sign = if digits.is_empty() { 0 } else if parts.is_negative { -1 } else { 1 }
  Number { written: text, sign, magnitude: last_power + digits.size, digits }
}

pub fn Number.is_below(self, other: Number) -> Bool {
  if @sign != other.sign { return @sign < other.sign }
  if @sign < 0 { other.is_nearer_zero(self) } else { @is_nearer_zero(other) }
}

fn Number.is_nearer_zero(self, other: Number) -> Bool {
  if @magnitude != other.magnitude { @magnitude < other.magnitude } else { @digits < other.digits }
}

// Returns the number as a count of 10^power. It rounds away from zero, so that even the tiniest
// number keeps its sign, and a higher level always means a higher number.
pub fn Number.level(self, power: Int) -> Level {
  require @sign == 0 or @magnitude - power <= level_digits

  if @sign == 0 { return 0 }
  whole_digits = @magnitude - power
  var count = 0
  for at in 0..whole_digits {
    count = count * 10 + if at < @digits.size { Int(@digits[at] - '0') } else { 0 }
  }

  if @digits.size > whole_digits { count += 1 }
  @sign * count
}

// Writes count × 10^power, with an exponent if it would otherwise need a long run of zeros.
pub fn level_text(count: Int, power: Int) -> Text {
  if count == 0 { return "0" }
  var significand = count, exponent = power
  while significand % 10 == 0 {
    significand /= 10
    exponent += 1
  }

  if 0 <= exponent <= 6 { return "{significand}{"0".repeat(exponent)}".with_commas() }
  if -6 <= exponent < 0 { return decimal.text(significand, -exponent) }
  digits = "{significand.abs()}"
  sign = if count < 0 { "-" } else { "" }
  point = if digits.size > 1 { "." } else { "" }
  "{sign}{digits[..1]}{point}{digits[1..]}e{exponent + digits.size - 1}"
}
