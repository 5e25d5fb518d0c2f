import big { Integer }
import ./helpers { number_of }

test "what isn't plainly a number is refused" {
  expect Number.read(each("", "n/a", "NaN", "inf", "1,5", "$5", "5%", "1e", "--1", "0x10")) is none
}

test "numbers are ordered exactly" {
  rising = [
    "-1e400", "-10", "-9.5", "-9", "-1e-400", "0", "1e-400", ".1", "0.10000000000000000001", "2",
    "9007199254740992", "9007199254740993", "1e400",
  ]
  (i, j) = (each(0..rising.size), each(0..rising.size))
  expect number_of(rising[i]).is_below(number_of(rising[j])) == (i < j)
}

test "spellings of one number tie" {
  (a, b) = each(("1.50", "+15e-1"), ("-0", "0.0"), ("0e9", "0e-9"), ("007", "7."))
  expect not number_of(a).is_below(number_of(b)) and not number_of(b).is_below(number_of(a))
}

test "order and levels agree with whole hundredths" (a: i32, b: i32) {
  (first, second) = (number_of(decimal.text(a, 2)), number_of(decimal.text(b, 2)))
  expect first.is_below(second) == (a < b)
  expect first.level(-2) == a
  expect first.floor(-2) == a and first.floor(1) == Int(a).floor_div(1000)
  expect first.level(0) == Int(a).sign() * Int(a).abs().ceil_div(100)
}

type Places = Int where 0 <= it <= 18

// The proofs are about levels, and the cards quote numbers. This is what ties the two together.
test "order and levels agree with exact arithmetic" (
  a: Int,
  b: Int,
  a_places: Places,
  b_places: Places,
) {
  (first, second) = (number_of("{a}e-{a_places}"), number_of(decimal.text(b, b_places)))
  (exact_a, exact_b) = (i128(a) * 10.pow(18 - a_places), i128(b) * 10.pow(18 - b_places))
  expect first.is_below(second) == (exact_a < exact_b)

  power = max(max(first.magnitude, second.magnitude) - level_digits, -18)
  var unit: i128 = 1
  for _ in -18..power { unit *= 10 }
  for (level, exact) in [(first.level(power), exact_a), (second.level(power), exact_b)] {
    expect level == (if exact < 0 { exact - unit + 1 } else { exact + unit - 1 }) / unit
  }
}

test "a difference is exact, however many digits cancel" {
  (a, b, difference) = each(
    ("499.6", "500", "-0.4"),
    ("-45", "-40", "-5"),
    ("999.5", "-.5", "1000"),
    ("500.0", "5e2", "0"),
    ("0", "37.2", "-37.2"),
    ("-7", "0", "-7"),
    ("0.{"9".repeat(400)}", "1", "-1e-400"),
  )
  found = number_of(a).minus(number_of(b))
  expect not found.is_below(number_of(difference)) and not number_of(difference).is_below(found)
}

test "the tiniest number still counts beside the largest" {
  (huge, tiny) = (number_of("1e72057594037927935"), "1e-72057594037927935")
  (less, more) = (huge.minus(number_of(tiny)), huge.minus(number_of("-{tiny}")))
  expect less.magnitude == huge.magnitude - 1 and more.magnitude == huge.magnitude
  expect less.level(less.magnitude - level_digits) == max_level
  expect more.level(more.magnitude - level_digits) == max_level / 10 + 1
}

// Runs of nines and zeros make long carries and borrows.
table Run | digits: Str {
  zero    | "0"
  one     | "1"
  five    | "5"
  nine    | "9"
  zeros   | "000000"
  nines   | "999999"
}

data Sample { is_negative: Bool, runs: List<Run>, zeros: Places }

fn Sample.text(self) -> Text {
  digits = @runs.map(run => run.digits).join("")
  "{if @is_negative { "-" } else { "" }}0{digits}{"0".repeat(@zeros)}"
}

fn Sample.exact(self) -> Integer { Integer.parse_decimal(@text()) else panic("that's whole") }

test "a difference rounds as the exact one does" (a: Sample, b: Sample, exponent: i8) {
  found = number_of("{a.text()}e{exponent}").minus(number_of("{b.text()}e{exponent}"))
  exact = number_of("{a.exact().sub(b.exact())}e{exponent}")
  expect found.sign == exact.sign
  if exact.sign == 0 { return }
  expect found.magnitude == exact.magnitude
  for power in exact.magnitude - level_digits..=exact.magnitude {
    expect found.level(power) == exact.level(power)
  }
}

expect number_of("1e-400").level(0) == 1
expect number_of("-1e-400").level(0) == -1
expect number_of("999999999999.9").level(0) == max_level
expect number_of("0").level(-400) == 0

fn level_texts(counts: [Int], power: Int) -> List<Text> {
  labels(counts.map(count => Number.of(count, power)), 9)
}

expect labels([number_of("9999999.9990"), number_of("1e7")], 12) == ["9,999,999.999", "10,000,000"]
expect labels([number_of("-1234.5678")], 12) == ["-1,234.5678"]
expect level_texts([0], 5) == ["0"]
expect level_texts([2500], 1) == ["25,000"]
expect level_texts([-2500], -4) == ["-0.25"]
expect level_texts([-2500], 20) == ["-2.5e23"]
expect level_texts([2], -9) == ["2e-9"]

test "one label of ten digits gives them all exponents, apart from zero" {
  expect level_texts([-9, 0, 5], 8) == ["-900,000,000", "0", "500,000,000"]
  expect level_texts([-10, 0, 5], 8) == ["-1e9", "0", "5e8"]
  expect level_texts([0, 5, 10], -8) == ["0", "0.00000005", "0.0000001"]
  expect level_texts([0, 5, 10], -9) == ["0", "5e-9", "1e-8"]
}

expect Number.read("1e99999999999999999999") is none
expect Number.read("1e-99999999999999999999") is none

test "a cell with few enough decimals is left as it's written" {
  cell = each("7", "7.5", "+007.50", "-.5", "5.", "-0.0", "1.25E-09", "12345e-4", "+.00125e4")
  expect number_of(cell).rounded(2, each(Rounding.all)).written == cell
}

test "a longer cell is rounded to the nearest, and tidied" {
  (cell, decimals, rounded) = each(
    ("16.333333333333332", 2, "16.33"),
    ("11.497916666666667", 2, "11.50"),
    ("7.545", 2, "7.55"),
    ("7.54499999999999999999", 2, "7.54"),
    ("-3.25", 1, "-3.3"),
    ("9.9500", 2, "9.95"),
    ("9.996", 2, "10.00"),
    ("+007.25", 1, "7.3"),
    ("-.125", 2, "-0.13"),
    (".5", 0, "1"),
    ("40.0", 0, "40"),
    ("-.4", 0, "0"),
    ("-0.004", 2, "0.00"),
    (".0000000005", 9, "0.000000001"),
    ("1.23456e-7", 2, "1.23e-7"),
    ("-9.996E+03", 2, "-10.00E+03"),
    ("9.5e72057594037927935", 0, "10e72057594037927935"),
    ("+00.0996e0", 1, "0.100e0"),
    ("-.0450e-3", 0, "-0.05e-3"),
    ("1.004e3", 2, "1.00e3"),
    ("-0.000e5", 1, "0.0e5"),
  )
  expect number_of(cell).rounded(decimals, :nearest).written == rounded
}

expect number_of("{"9".repeat(400)}.95").rounded(1, :nearest).written == "1{"0".repeat(400)}.0"

expect number_of("-0.0041e1").rounded(0, :floor).written == "-0.005e1"

test "rounding agrees with whole-number arithmetic" (count: i32, decimals: Decimals) {
  for dropped in 1..=9 {
    cell = number_of(decimal.text(count, decimals + dropped))
    for (rounding, mode) in [(Rounding.nearest, Round.half_up), (Rounding.floor, Round.floor)] {
      due = Int(count).mul_div(1, 10.pow(dropped), mode) else panic("it fits")
      expect cell.rounded(decimals, rounding).written == decimal.text(due, decimals)
    }
  }
}

// However a number with an exponent is written, it keeps a first digit and that many more.
test "rounding moves a cell with an exponent by only a small part of its size" (
  count: i32,
  places: decimal.Places,
  exponent: i8,
  decimals: Decimals,
) {
  cell = number_of("{decimal.text(count, places)}e{exponent}")
  shown = cell.rounded(decimals, :nearest)
  moved = shown.minus(cell).level(Int(exponent) - places)
  expect moved.abs() * 2 * 10.pow(decimals) <= Int(count).abs()
}
