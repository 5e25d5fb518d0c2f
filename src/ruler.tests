import decimal
import ./helpers { cast_of }

fn ruler_of(values: Str, crown_option: Str) -> Ruler {
  cast = cast_of([values], crown_option)
  Ruler.of(Scale.fitting(cast.children), cast.crown, cast.power)
}

// The crown's label is in brackets.
fn labels(values: Str, crown_option: Str) -> Text {
  marks = ruler_of(values, crown_option).marks
  marks.map(mark => if mark.level == 0 { "[{mark.label}]" } else { mark.label }).join(" ")
}

expect labels("478.2 506.5", "500") == "480 485 490 495 [500] 505"
expect labels("36.1 39.4", "37.2") == "36.5 [37.2] 37.5 38 38.5 39"
expect labels("-88 -44", "-40") == "-80 -70 -60 -50 [-40]"
expect labels("-4 3", "-1.3") == "-4 -3 -2 [-1.3] 0 1 2 3"

expect labels("9999999.9984 10000000.0031", "1e7")
  == "9,999,999.999 [10,000,000] 10,000,000.001 10,000,000.002 10,000,000.003"

test "the crown is written as a label, and not as it was typed" {
  expect ruler_of("1 9000", "+1.20e3").crown_label == "1,200"
  expect ruler_of("1 9000", each("0", "-0.0")).crown_label is none
}

test "the crown replaces a mark that's less than half a step away, however slightly" {
  expect labels("0 8", ".5").starts_with("0 [0.5] 1 2 ")
  expect labels("0 8", ".499999999999").starts_with("[4.99999999999e-1] 1e0 2e0 ")
  expect labels("0 8", ".500000000001").starts_with("0 [5.00000000001e-1] 2e0 ")
  expect labels("-8 0", "-.499999999999").ends_with(" -2e0 -1e0 [-4.99999999999e-1]")
  expect labels("-2 2", "1e-999999").contains(" -5e-1 [1e-999999] 5e-1 ")
}

test "the step goes by the rounded range, as it would with the crown moved to zero" {
  expect labels("-.499999999999 8.500000000001", "0") == "[0] 2 4 6 8"
  expect labels("0 9", ".499999999999") == "[4.99999999999e-1] 2e0 4e0 6e0 8e0"
}

test "with no reading off the crown, it's the only mark" {
  label = each("500", "0.5", "-1e400", "1.23456789012e-400")
  expect labels(each("", label), label) == "[{label}]"
}

test "labels stay plain up to twelve digits" {
  expect labels("9e11", "5e11").starts_with("[500,000,000,000] 550,000,000,000 ")
  expect labels("1e12", "5e11") == "[5e11] 6e11 7e11 8e11 9e11 1e12"
  expect labels("1e-10", "5e-11").starts_with("[0.00000000005] 0.00000000006 ")
  expect labels("1e-11", "5e-12") == "[5e-12] 6e-12 7e-12 8e-12 9e-12 1e-11"
}

test "a label may have twelve significant digits, and no more" {
  expect labels("10000000.0005", "1e7").ends_with(" 10,000,000.0005")
  expect labels("999999999995", "1e12").starts_with("9.99999999995e11 ")
  expect labels("10000000.00005", "1e7") fails TooManyDigits {}
  expect labels("1000000000005", "1e12") fails TooManyDigits {}
  zeros = "0".repeat(each(16, 17, 18, 400))
  expect labels("9{zeros}1", "9{zeros}0") fails TooManyDigits {}
  expect labels("0 9", "1.000000000001") fails TooManyDigits {}
}

test "a crown of zero is never refused" (cells: List<(Int, i8)>) {
  values = cells.map(((digits, exponent)) => "{digits}e{exponent}").join(" ")
  expect labels(values, "0").contains("[0]")
}

type Hundredths = Int where -3000 <= it <= 3000

test "the marks are those of a plain count in hundredths" (
  a: Hundredths,
  b: Hundredths,
  crown: Hundredths,
) {
  (low, high) = (min(min(a, b), crown), max(max(a, b), crown))
  if high - low < 9 { return }  // The step would be under a hundredth.
  step = [1, 2, 5, 10, 20, 50, 100, 200, 500, 1000].filter(each => each * 9 >= high - low)[0]
  var due = List<Mark>()
  ruler = ruler_of("{a}e-2 {b}e-2", "{crown}e-2")
  levels_each = 10.pow(12 - "{max(high - crown, crown - low)}".size)
  for at in low..=high {
    if at == crown or (at % step == 0 and (at - crown).abs() * 2 >= step) {
      label = decimal.text(at, 2).without_trailing_zeros()
      due.push(Mark { level: (at - crown) * levels_each, label })
    }
  }

  expect ruler.marks == due
}
