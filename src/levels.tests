import decimal
import ./helpers { number_of }

expect level_of(number_of("1e-400"), 0) == 1
expect level_of(number_of("-1e-400"), 0) == -1
expect level_of(number_of("999999999999.9"), 0) == max_level
expect level_of(number_of("0"), -400) == 0

test "order and levels agree with whole hundredths" (a: i32, b: i32) {
  (first, second) = (number_of(decimal.text(a, 2)), number_of(decimal.text(b, 2)))
  expect first.is_below(second) == (a < b)
  expect level_of(first, -2) == a
  expect first.floor(-2) == a and first.floor(1) == Int(a).floor_div(1000)
  expect level_of(first, 0) == Int(a).sign() * Int(a).abs().ceil_div(100)
}

type Places = Int where 0 <= it <= 18

// The proofs are about levels, and the cards quote numbers. This is what ties the two together.
test "order and levels agree with exact arithmetic" (
  a: Int,
  b: Int,
  a_places: Places,
  b_places: Places,
) {
  (first, second) = (number_of("{a}e-{a_places}"), number_of(decimal.text(b, b_places)))
  (exact_a, exact_b) = (i128(a) * 10.pow(18 - a_places), i128(b) * 10.pow(18 - b_places))
  expect first.is_below(second) == (exact_a < exact_b)

  power = max(max(first.magnitude, second.magnitude) - level_digits, -18)
  var unit: i128 = 1
  for _ in -18..power { unit *= 10 }
  for (level, exact) in [(level_of(first, power), exact_a), (level_of(second, power), exact_b)] {
    expect level == (if exact < 0 { exact - unit + 1 } else { exact + unit - 1 }) / unit
  }
}
