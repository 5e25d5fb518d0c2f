// Exact decimal numbers, so that two long ones which would be the same float still have their true
// order.
import decimal

// However unlike two numbers are in size, this many digits of their difference are true.
pub const true_digits = 12

const int_digits = 18  // An Int holds any number of this many digits.

// The library gives this for any exponent that's larger, so the true one is no longer known.
const saturated_exponent = 1 << 56

// The value is sign × 0.digits × 10^magnitude.
pub type Number {
  pub readonly sign: Int,
  pub readonly magnitude: Int,
  pub readonly digits: Text,  // with no zero at either end
} where sign == 0 or (sign.abs() == 1 and digits.size > 0 and digits[0] != '0')

pub const zero = Number { sign: 0, magnitude: 0, digits: "" }

// Reads text such as "12", "-.5" or "1.2e-7".
pub fn Number.read(text: Str) -> Number? {
  parts = try decimal.split(text)
  if parts.exponent.abs() == saturated_exponent { return none }
  (digits, last_power) = parts.significant()
  sign = if digits.is_empty() { 0 } else if parts.is_negative { -1 } else { 1 }
  Number { sign, magnitude: last_power + digits.size, digits }
}

// Returns count × 10^power.
pub fn Number.of(count: Int, power: Int) -> Number {
  Number.of_digits(count.sign(), "{count.abs()}", power)
}

// `padded` may have zeros at either end, and its last digit stands for 10^last_power.
fn Number.of_digits(sign: Int, padded: Str, last_power: Int) -> Number {
  if sign == 0 { return zero }
  magnitude = last_power + padded.size - padded.skip(0, "0")
  Number { sign, magnitude, digits: padded.trim_chars("0") }
}

pub fn Number.is_below(self, other: Number) -> Bool {
  if @sign != other.sign { return @sign < other.sign }
  if @sign < 0 { other.is_nearer_zero(self) } else { @is_nearer_zero(other) }
}

fn Number.is_nearer_zero(self, other: Number) -> Bool {
  if @magnitude != other.magnitude { @magnitude < other.magnitude } else { @digits < other.digits }
}

// Returns the difference. If the two are so unlike in size that it could be endless, as for
// 1e999999 and 1, only its first `true_digits` are true. More digits still follow, so it rounds
// truly.
pub fn Number.minus(self, other: Number) -> Number {
  claim (result.sign < 0) == @is_below(other) and (result.sign > 0) == other.is_below(self)

  sign = if @is_below(other) { -1 } else if other.is_below(self) { 1 } else { 0 }
  if other.sign == 0 {
    return Number { sign, magnitude: @magnitude, digits: @digits }
  }

  if @sign == 0 {
    return Number { sign, magnitude: other.magnitude, digits: other.digits }
  }

  direction = if @sign == other.sign { -1 } else { 1 }
  (large, small) = if @is_nearer_zero(other) { (other, self) } else { (self, other) }

  // A borrow may cost the first digit. Below this power, any small number has the same effect.
  finest = min(large.last_power(), large.magnitude - 1 - true_digits)
  if small.magnitude <= finest {
    return large.combine(direction, Number.of(1, finest - 1), sign)
  }

  large.combine(direction, small, sign)
}

// Adds the size of a number that's no larger, or takes it away if `direction` is -1. The result is
// given that sign.
fn Number.combine(self, direction: Int, small: Number, sign: Int) -> Number {
  last_power = min(@last_power(), small.last_power())
  var digits = List.filled(@magnitude + 1 - last_power, u8('0')), carry = 0
  for power in last_power..=@magnitude {
    total = @digit(power) + direction * small.digit(power) + carry
    digits[@magnitude - power] += u8(total.floor_mod(10))
    carry = total.floor_div(10)
  }

  Number.of_digits(sign, digits.utf8() else panic("digits are ASCII"), last_power)
}

// Returns the power of ten that the last significant digit stands for.
pub fn Number.last_power(self) -> Int { @magnitude - @digits.size }

// Returns the digit that stands for 10^power.
pub fn Number.digit(self, power: Int) -> Int {
  if @last_power() <= power < @magnitude { Int(@digits[@magnitude - 1 - power] - '0') } else { 0 }
}

// Returns the number as a count of 10^power, rounded away from zero.
pub fn Number.count_away_from_zero(self, power: Int) -> Int {
  require @sign == 0 or @magnitude - power <= int_digits
  claim result.sign() == @sign

  if @sign == 0 { return 0 }
  @sign * (@whole_count(power) + if @last_power() < power { 1 } else { 0 })
}

// Returns the greatest count of 10^power that isn't above the number, or none if an Int might not
// hold it.
pub fn Number.floor(self, power: Int) -> Int? {
  if @sign == 0 { return 0 }
  if @magnitude - power > int_digits { return none }
  @sign * @whole_count(power) - if @sign < 0 and @last_power() < power { 1 } else { 0 }
}

// Returns how many times 10^power goes into the number's size.
fn Number.whole_count(self, power: Int) -> Int {
  var count = 0
  for at in 0..@magnitude - power {
    count = count * 10 + if at < @digits.size { Int(@digits[at] - '0') } else { 0 }
  }

  count
}
