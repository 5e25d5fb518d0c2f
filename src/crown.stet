// What the crown stands for.
import unicode
import ./number { Number }
import ./ruler { TooManyDigits, most_digits }

// What --crown asks for.
pub data Choice { given: Number }

pub const at_zero = Choice { given: number.zero }

pub Choice is Shown {
  fn text(self) -> Text { number.labels([@given], most_digits)[0] }
}

pub Choice is FromText {
  misfit = "must be a number, such as 500 or -.5"

  fn read(text: Str) -> Choice? { Choice { given: try Number.read(unicode.trim(text)) } }
}

// A crown that's too long for its own label is refused here, before it's taken from every row.
pub fn Choice.settle(self) -> Number {
  if @given.significant_digits() > most_digits { fail TooManyDigits {} }
  @given
}
