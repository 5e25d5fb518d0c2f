import big { Integer }
import ./helpers { number_of }
import ./levels { level_digits, level_of, max_level }

test "what isn't plainly a number is refused" {
  expect Number.read(each("", "n/a", "NaN", "inf", "1,5", "$5", "5%", "1e", "--1", "0x10")) is none
}

test "numbers are ordered exactly" {
  rising = [
    "-1e400", "-10", "-9.5", "-9", "-1e-400", "0", "1e-400", ".1", "0.10000000000000000001", "2",
    "9007199254740992", "9007199254740993", "1e400",
  ]
  (i, j) = (each(0..rising.size), each(0..rising.size))
  expect number_of(rising[i]).is_below(number_of(rising[j])) == (i < j)
}

test "spellings of one number tie" {
  (a, b) = each(("1.50", "+15e-1"), ("-0", "0.0"), ("0e9", "0e-9"), ("007", "7."))
  expect not number_of(a).is_below(number_of(b)) and not number_of(b).is_below(number_of(a))
}

test "a difference is exact, however many digits cancel" {
  (a, b, difference) = each(
    ("499.6", "500", "-0.4"),
    ("-45", "-40", "-5"),
    ("999.5", "-.5", "1000"),
    ("500.0", "5e2", "0"),
    ("0", "37.2", "-37.2"),
    ("-7", "0", "-7"),
    ("0.{"9".repeat(400)}", "1", "-1e-400"),
  )
  found = number_of(a).minus(number_of(b))
  expect not found.is_below(number_of(difference)) and not number_of(difference).is_below(found)
}

test "the tiniest number still counts beside the largest" {
  (huge, tiny) = (number_of("1e72057594037927935"), "1e-72057594037927935")
  (less, more) = (huge.minus(number_of(tiny)), huge.minus(number_of("-{tiny}")))
  expect less.magnitude == huge.magnitude - 1 and more.magnitude == huge.magnitude
  expect level_of(less, less.magnitude - level_digits) == max_level
  expect level_of(more, more.magnitude - level_digits) == max_level / 10 + 1
}

// Runs of nines and zeros make long carries and borrows.
table Run | digits: Str {
  zero    | "0"
  one     | "1"
  five    | "5"
  nine    | "9"
  zeros   | "000000"
  nines   | "999999"
}

type Zeros = Int where 0 <= it <= 18

data Sample { is_negative: Bool, runs: List<Run>, zeros: Zeros }

fn Sample.text(self) -> Text {
  digits = @runs.map(run => run.digits).join("")
  "{if @is_negative { "-" } else { "" }}0{digits}{"0".repeat(@zeros)}"
}

fn Sample.exact(self) -> Integer { Integer.parse_decimal(@text()) else panic("that's whole") }

test "a difference rounds as the exact one does" (a: Sample, b: Sample, exponent: i8) {
  found = number_of("{a.text()}e{exponent}").minus(number_of("{b.text()}e{exponent}"))
  exact = number_of("{a.exact().sub(b.exact())}e{exponent}")
  expect found.sign == exact.sign
  if exact.sign == 0 { return }
  expect found.magnitude == exact.magnitude
  for power in exact.magnitude - level_digits..=exact.magnitude {
    expect level_of(found, power) == level_of(exact, power)
  }
}

expect Number.read("1e99999999999999999999") is none
expect Number.read("1e-99999999999999999999") is none
