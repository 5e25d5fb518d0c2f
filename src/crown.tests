import ./helpers { sheet_of, table_of }

fn auto_for(groups: [Text]) -> Number { Choice.auto.settle(sheet_of(table_of(groups))) }

fn auto_label(values: Str) -> Text { "{Choice.given(auto_for([values]))}" }

expect auto_label("506.5 478.2") == "470"
expect auto_label("-44 -88") == "-90"
expect auto_label("3 100") == "0"

test "with no two different readings, auto is zero" {
  expect auto_label(each("", "n/a", "7", "7 7.0 n/a", "-5 -5")) == "0"
}

test "auto's power of ten may be half the distance, but not a whit more" {
  expect auto_label("475 495") == "470"
  expect auto_label("475 494.{"9".repeat(40)}") == "475"
  expect auto_label("-1e-999999 2") == "-1"
  expect auto_label("-2 -1e-999999") == "-2"
  expect auto_label("-1.95 .05") == "-2"
  expect auto_label("-1.{"9".repeat(40)} 1e-999999") == "-2"
  expect auto_label("-1e-999999 1.{"9".repeat(40)}") == "-0.1"
}

test "auto is refused if its crown has too many digits" {
  zeros = "0".repeat(each(11, 17, 400))
  expect auto_label("1.{zeros}1 1.{zeros}4") fails TooManyDigits {}
}

test "auto is that of a plain count, so all the hair stands" (
  groups: List<List<i32>>,
  exponent: i8,
) {
  values = groups.flat_map(each => each.map(value => Int(value)))
  (lowest, highest) = (values.min() else 0, values.max() else 0)
  var tenths = 1
  while tenths * 10 * 2 <= (highest - lowest) * 10 { tenths *= 10 }
  due = if lowest == highest { 0 } else { (lowest * 10).floor_div(tenths) * tenths }

  crown = auto_for(groups.map(each => each.map(value => "{value}e{exponent}").join(" ")))
  expect crown == Number.of(due, Int(exponent) - 1)
  if lowest < highest { expect not Number.of(lowest, exponent).is_below(crown) }
}
