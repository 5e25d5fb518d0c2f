// Writes numbers as the ruler's labels do.
import ./number { Number }

// Writes the numbers in one style. They're all plain, or if one would then have too many digits,
// all have exponents. A zero before the point counts too.
pub fn labels(numbers: [Number], most_plain_digits: Int) -> List<Text> {
  are_short = numbers.all(each => plain_digits(each) <= most_plain_digits)
  numbers.map(each => if are_short { plain(each) } else { with_exponent(each) })
}

// The exponent may be far too large to write the digits out and count them.
fn plain_digits(value: Number) -> Int { max(value.magnitude, 1) + max(-value.last_power(), 0) }

fn plain(value: Number) -> Text {
  var text = if value.sign < 0 { "-" } else { "" }
  for power in reverse min(value.last_power(), 0)..max(value.magnitude, 1) {
    if power == -1 { text.add(".") }
    text.add_int(value.digit(power))
  }

  text.with_commas()
}

fn with_exponent(value: Number) -> Text {
  if value.sign == 0 { return "0" }
  sign = if value.sign < 0 { "-" } else { "" }
  point = if value.digits.size > 1 { "." } else { "" }
  "{sign}{value.digits[..1]}{point}{value.digits[1..]}e{value.magnitude - 1}"
}
