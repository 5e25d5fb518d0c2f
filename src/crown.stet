// What the crown stands for.
import unicode
import ./notation
import ./number { Number }
import ./ruler { TooManyDigits, most_digits }
import ./sheet { Sheet }

// What --crown asks for.
pub type Choice = auto | given(Number)

pub const at_zero = Choice.given(number.zero)

pub Choice is Shown {
  fn text(self) -> Text {
    if self is :given(value) { notation.labels([value], most_digits)[0] } else { "auto" }
  }
}

pub Choice is FromText {
  misfit = "must be auto or a number, such as 500 or -.5"

  fn read(text: Str) -> Choice? {
    if text == "auto" { :auto } else { :given(try Number.read(unicode.trim(text))) }
  }
}

// A crown that's too long for its own label is refused here, before it's taken from every row.
pub fn Choice.settle(self, sheet: Sheet) -> Number {
  crown = if self is :given(value) { value } else { below_all(sheet) }
  if crown.digits.size > most_digits { fail TooManyDigits {} }
  crown
}

// Returns a round number at or just below the lowest reading, or zero if no two readings differ.
fn below_all(sheet: Sheet) -> Number {
  (lowest, highest) = extremes(sheet) else return number.zero
  distance = highest.minus(lowest)
  if distance.sign == 0 { return number.zero }

  // This is the largest power of ten that's at most half the distance.
  first = distance.magnitude - 1
  power = if distance.is_below(Number.of(2, first)) { first - 1 } else { first }

  // The ruler's step will be at most five of those, so too long a count means too long a label.
  Number.of(lowest.floor(power) else fail TooManyDigits {}, power)
}

fn extremes(sheet: Sheet) -> (Number, Number)? {
  var found: (Number, Number)? = none
  for _, rows in sheet.groups {
    for row in rows {
      value = row.cell.number
      if edit found is some((lowest, highest)) {
        if value.is_below(lowest) { lowest = value }
        if highest.is_below(value) { highest = value }
      } else {
        found = (value, value)
      }
    }
  }

  found
}
