import ./levels { level_of }

fn cell_of(text: Str) -> Cell { Cell.read(text) else panic("that's a number") }

test "a cell with few enough decimals is left as it's written" {
  cell = each("7", "7.5", "+007.50", "-.5", "5.", "-0.0", "1.25E-09", "12345e-4", "+.00125e4")
  expect cell_of(cell).rounded(2, each(Rounding.all)).written == cell
}

test "a longer cell is rounded to the nearest, and tidied" {
  (cell, decimals, rounded) = each(
    ("16.333333333333332", 2, "16.33"),
    ("11.497916666666667", 2, "11.50"),
    ("7.545", 2, "7.55"),
    ("7.54499999999999999999", 2, "7.54"),
    ("-3.25", 1, "-3.3"),
    ("9.9500", 2, "9.95"),
    ("9.996", 2, "10.00"),
    ("+007.25", 1, "7.3"),
    ("-.125", 2, "-0.13"),
    (".5", 0, "1"),
    ("40.0", 0, "40"),
    ("-.4", 0, "0"),
    ("-0.004", 2, "0.00"),
    (".0000000005", 9, "0.000000001"),
    ("1.23456e-7", 2, "1.23e-7"),
    ("-9.996E+03", 2, "-10.00E+03"),
    ("9.5e72057594037927935", 0, "10e72057594037927935"),
    ("+00.0996e0", 1, "0.100e0"),
    ("-.0450e-3", 0, "-0.05e-3"),
    ("1.004e3", 2, "1.00e3"),
    ("-0.000e5", 1, "0.0e5"),
  )
  expect cell_of(cell).rounded(decimals, :nearest).written == rounded
}

expect cell_of("{"9".repeat(400)}.95").rounded(1, :nearest).written == "1{"0".repeat(400)}.0"

expect cell_of("-0.0041e1").rounded(0, :floor).written == "-0.005e1"

test "rounding agrees with whole-number arithmetic" (count: i32, decimals: Decimals) {
  for dropped in 1..=9 {
    cell = cell_of(decimal.text(count, decimals + dropped))
    for (rounding, mode) in [(Rounding.nearest, Round.half_up), (Rounding.floor, Round.floor)] {
      due = Int(count).mul_div(1, 10.pow(dropped), mode) else panic("it fits")
      expect cell.rounded(decimals, rounding).written == decimal.text(due, decimals)
    }
  }
}

// However a number with an exponent is written, it keeps a first digit and that many more.
test "rounding moves a cell with an exponent by only a small part of its size" (
  count: i32,
  places: decimal.Places,
  exponent: i8,
  decimals: Decimals,
) {
  cell = cell_of("{decimal.text(count, places)}e{exponent}")
  shown = cell.rounded(decimals, :nearest)
  moved = level_of(shown.number.minus(cell.number), Int(exponent) - places)
  expect moved.abs() * 2 * 10.pow(decimals) <= Int(count).abs()
}
