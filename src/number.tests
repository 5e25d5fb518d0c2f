import big { Integer }
import ./helpers { number_of }

test "what isn't plainly a number is refused" {
  expect Number.read(each("", "n/a", "NaN", "inf", "1,5", "$5", "5%", "1e", "--1", "0x10")) is none
}

test "numbers are ordered exactly" {
  rising = [
    "-1e400", "-10", "-9.5", "-9", "-1e-400", "0", "1e-400", ".1", "0.10000000000000000001", "2",
    "9007199254740992", "9007199254740993", "1e400",
  ]
  (i, j) = (each(0..rising.size), each(0..rising.size))
  expect number_of(rising[i]).is_below(number_of(rising[j])) == (i < j)
}

test "spellings of one number tie" {
  (a, b) = each(("1.50", "+15e-1"), ("-0", "0.0"), ("0e9", "0e-9"), ("007", "7."))
  expect not number_of(a).is_below(number_of(b)) and not number_of(b).is_below(number_of(a))
}

test "order and levels agree with whole hundredths" (a: i32, b: i32) {
  (first, second) = (number_of(decimal.text(a, 2)), number_of(decimal.text(b, 2)))
  expect first.is_below(second) == (a < b)
  expect first.level(-2) == a
  expect first.floor(-2) == a and first.floor(1) == Int(a).floor_div(1000)
  expect first.level(0) == Int(a).sign() * Int(a).abs().ceil_div(100)
}

type Places = Int where 0 <= it <= 18

// The proofs are about levels, and the cards quote numbers. This is what ties the two together.
test "order and levels agree with exact arithmetic" (
  a: Int,
  b: Int,
  a_places: Places,
  b_places: Places,
) {
  (first, second) = (number_of("{a}e-{a_places}"), number_of(decimal.text(b, b_places)))
  (exact_a, exact_b) = (i128(a) * 10.pow(18 - a_places), i128(b) * 10.pow(18 - b_places))
  expect first.is_below(second) == (exact_a < exact_b)

  power = max(max(first.magnitude, second.magnitude) - level_digits, -18)
  var unit: i128 = 1
  for _ in -18..power { unit *= 10 }
  for (level, exact) in [(first.level(power), exact_a), (second.level(power), exact_b)] {
    expect level == (if exact < 0 { exact - unit + 1 } else { exact + unit - 1 }) / unit
  }
}

test "a difference is exact, however many digits cancel" {
  (a, b, difference) = each(
    ("499.6", "500", "-0.4"),
    ("-45", "-40", "-5"),
    ("999.5", "-.5", "1000"),
    ("500.0", "5e2", "0"),
    ("0", "37.2", "-37.2"),
    ("-7", "0", "-7"),
    ("0.{"9".repeat(400)}", "1", "-1e-400"),
  )
  found = number_of(a).minus(number_of(b))
  expect not found.is_below(number_of(difference)) and not number_of(difference).is_below(found)
}

test "the tiniest number still counts beside the largest" {
  (huge, tiny) = (number_of("1e72057594037927935"), "1e-72057594037927935")
  (less, more) = (huge.minus(number_of(tiny)), huge.minus(number_of("-{tiny}")))
  expect less.magnitude == huge.magnitude - 1 and more.magnitude == huge.magnitude
  expect less.level(less.magnitude - level_digits) == max_level
  expect more.level(more.magnitude - level_digits) == max_level / 10 + 1
}

// Runs of nines and zeros make long carries and borrows.
table Run | digits: Str {
  zero    | "0"
  one     | "1"
  five    | "5"
  nine    | "9"
  zeros   | "000000"
  nines   | "999999"
}

data Sample { is_negative: Bool, runs: List<Run>, zeros: Places }

fn Sample.text(self) -> Text {
  digits = @runs.map(run => run.digits).join("")
  "{if @is_negative { "-" } else { "" }}0{digits}{"0".repeat(@zeros)}"
}

fn Sample.exact(self) -> Integer { Integer.parse_decimal(@text()) else panic("that's whole") }

test "a difference rounds as the exact one does" (a: Sample, b: Sample, exponent: i8) {
  found = number_of("{a.text()}e{exponent}").minus(number_of("{b.text()}e{exponent}"))
  exact = number_of("{a.exact().sub(b.exact())}e{exponent}")
  expect found.sign == exact.sign
  if exact.sign == 0 { return }
  expect found.magnitude == exact.magnitude
  for power in exact.magnitude - level_digits..=exact.magnitude {
    expect found.level(power) == exact.level(power)
  }
}

expect number_of("1e-400").level(0) == 1
expect number_of("-1e-400").level(0) == -1
expect number_of("999999999999.9").level(0) == max_level
expect number_of("0").level(-400) == 0

fn level_texts(counts: [Int], power: Int) -> List<Text> {
  labels(counts.map(count => Number.of(count, power)), 9)
}

expect labels([number_of("9999999.9990"), number_of("1e7")], 12) == ["9,999,999.999", "10,000,000"]
expect labels([number_of("-1234.5678")], 12) == ["-1,234.5678"]
expect level_texts([0], 5) == ["0"]
expect level_texts([2500], 1) == ["25,000"]
expect level_texts([-2500], -4) == ["-0.25"]
expect level_texts([-2500], 20) == ["-2.5e23"]
expect level_texts([2], -9) == ["2e-9"]

test "one label of ten digits gives them all exponents, apart from zero" {
  expect level_texts([-9, 0, 5], 8) == ["-900,000,000", "0", "500,000,000"]
  expect level_texts([-10, 0, 5], 8) == ["-1e9", "0", "5e8"]
  expect level_texts([0, 5, 10], -8) == ["0", "0.00000005", "0.0000001"]
  expect level_texts([0, 5, 10], -9) == ["0", "5e-9", "1e-8"]
}

expect Number.read("1e99999999999999999999") is none
expect Number.read("1e-99999999999999999999") is none
