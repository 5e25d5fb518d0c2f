import ./helpers { cast_of }
import ./scale { Scale }

// Names the shapes of the first group.
fn shapes(groups: [Text], crown_option: Str = "0") -> Text {
  children = cast_of(groups, crown_option).children
  (child, span) = (children[0], Scale.fitting(children).span)
  var names = List<Text>()
  for found in outliers(child, span) {
    names.push("outlier {child.readings[found.lone].cell.written}")
  }

  if tiers(child, span) is some(found) { names.push("tiers {found.lower}+{found.upper}") }
  if flat_top(child, span) is not none { names.push("flat") }
  if droop(child) is some(count) { names.push("droop {count}") }
  names.join(", ")
}

expect shapes(["1 2 3 4 5 6 7 8 9 10"]) == ""
expect shapes(["7"]) == ""

expect shapes(["10 11 12 13 90"]) == "outlier 90"
expect shapes(["90 80 85 81 10"]) == "outlier 10"
expect shapes(["10 11 90"]) == ""                       // too few to have an outlier
expect shapes(["1 2 3 4 5 6 7 8 9 10 11 90 90"]) == ""  // not alone

expect shapes(["10 11 12 50 51 52 53"]) == "tiers 3+4"
expect shapes(["0 0 0 1 1 1"]) == "tiers 3+3"
expect shapes(["{"10 12 14 ".repeat(7)} 26 38 {"50 52 54 ".repeat(7)}"]) == "tiers 21+21"
expect shapes(["1 1 1 1 2 2 2 2 2 2 2 2 2 2 3"]) == ""  // three levels aren't two tiers
expect shapes(["1 2 3 4 5 ".repeat(20)]) == ""

expect shapes(["50 50.5 51 50 49"]) == "flat"
expect shapes(["0 0 0 0 0"]) == "flat"

// A giant flattens the others' hair, but that doesn't make them steady.
expect shapes(["1 20 40 60 80", "1e6"]) == ""
expect shapes(["1 20 40 60 80", "1e40"]) == ""

expect shapes(["-1 0 1 2"]) == "droop 1"
expect shapes(["-0 0 1 2"]) == ""
expect shapes(["-1e-40 0 1 2"]) == "droop 1"
expect shapes(["-1 0 1 2 3"]) == ""

// The second group makes the scale exactly 240 tall, so a twelfth is 20 and a sixteenth is 15.
fn on_fixed_scale(values: Str) -> Text { shapes([values, "-120 120"]) }

test "an outlier is over twice the interquartile range, and a twelfth of the scale, from the rest" {
  expect on_fixed_scale("0 10 20 30 70.001") == "outlier 70.001"
  expect on_fixed_scale("0 10 20 30 70") == ""
  expect on_fixed_scale("0 0 0 0 20") == "outlier 20"
  expect on_fixed_scale("0 0 0 0 19.999") == ""
  expect on_fixed_scale("0 0 0 99") == ""
}

test "each end is judged by itself" {
  expect on_fixed_scale("30 50 50 50 70") == "outlier 70, outlier 30"
  expect on_fixed_scale("30.001 50 50 50 120") == "outlier 120"
  expect on_fixed_scale("0 50 50 50 69.999") == "outlier 0"
  expect on_fixed_scale("9.999 50 60 70 120") == "outlier 120, outlier 9.999"
  expect on_fixed_scale("10 50 60 70 120") == "outlier 120"
}

test "of two outliers, the card is for the further, or else the upper" {
  (values, lone) = each(("9.999 50 50 50 90", 0), ("10 50 50 50 90", 4))
  children = cast_of([values]).children
  expect furthest_outlier(children[0], Scale.fitting(children).span)?.lone == lone
}

test "a flat top is five readings, within a quarter of their size and a sixteenth of the scale" {
  expect on_fixed_scale("40 42 45 48 49.999") == "flat"
  expect on_fixed_scale("40 42 45 48 50") == ""
  expect on_fixed_scale("-40 -42 -45 -48 -49.999") == "flat, droop 5"
  expect on_fixed_scale("-40 -42 -45 -48 -50") == "droop 5"
  expect on_fixed_scale("100 104 108 112 115") == "flat"
  expect on_fixed_scale("100 104 108 112 115.001") == ""
  expect on_fixed_scale("50 50 50 50") == ""
}

test "a flat top's size is measured from zero, and its droop from the crown" {
  expect shapes(["499.6 499.9 500 500.2 500.4", "480"], "500") == "flat, droop 2"
  expect shapes(["40 42 45 48 49.999", "-80 160"], "40") == "flat"
  expect shapes(["40 42 45 48 50", "-80 160"], "40") == ""
  expect shapes(["1 2 3 4 5"], "-500") == ""
  expect shapes(["-2 -1 0 1 2"], "-500") == ""
  expect shapes(["1e9 1e9 1e9 1e9 1000000000.001", "999999999"], "1e9") == "flat"
}

test "a flat top still has to fit in a sixteenth of the scale around the crown" {
  expect shapes(["500 504 508 512 515", "380 620"], "500") == "flat"
  expect shapes(["500 504 508 512 515.001", "380 620"], "500") == ""
}

test "readings that are all zero, or all on the crown, are flat on any scale" {
  expect shapes(["0 0 0 0 0", "1e40"], "500") == "flat, droop 5"
  expect shapes([".5 .5 .5 .5 .5", each(".5", "1e40")], ".5") == "flat"

  // These share zero's level, but they're far from steady.
  expect shapes(["0 1e-20 2e-20 3e-20 4e-20"], "-500") == ""
}

test "a tier has a fifth of its group, and at least three readings" {
  expect shapes(["{"10 ".repeat(20)}{"90 ".repeat(80)}"]) == "tiers 20+80"
  expect shapes(["{"10 ".repeat(19)}{"90 ".repeat(81)}"]) == ""
  expect shapes(["{"10 ".repeat(80)}{"90 ".repeat(20)}"]) == "tiers 80+20"
  expect shapes(["{"10 ".repeat(81)}{"90 ".repeat(19)}"]) == ""
  expect shapes(["10 10 90 90 90 90"]) == ""
}

test "the gap between tiers is a twelfth of the scale, and wide beside their spread and gaps" {
  expect on_fixed_scale("0 0 0 20 20 20") == "tiers 3+3"
  expect on_fixed_scale("0 0 0 19.999 20 20") == ""
  expect on_fixed_scale("0 10 20 50 50 50") == "tiers 3+3"
  expect on_fixed_scale("0 10 20 49.999 50 50") == ""
  expect on_fixed_scale("0 0 0 40 40 40 40 60") == "tiers 3+5"
  expect on_fixed_scale("0 0 0 40 40 40 40 60.001") == ""
}

test "one reading in twenty may stray between the tiers" {
  expect shapes(["{"10 ".repeat(19)} 40 60 {"90 ".repeat(19)}"]) == "tiers 19+19"
  expect shapes(["{"10 ".repeat(19)} 40 60 {"90 ".repeat(18)}"]) == ""
}

// The gap from 36 to 50 is wider than that from 38 to 51, but leaves too loose a lower tier.
test "tiers are found even if the widest gap with strays in it won't do" {
  lower = "17 22 24 24 28 28 28 29 32 34 35 35 36 36 36 38"
  upper = "50 51 52 53 53 54 56 57 57 58 58 60 60 60 61 61 61 61 62 62 62 62 62 62 63 63 63 64"
  expect shapes(["{lower} 42 {upper} 64 64 66 66 66 68 69 70 71 73 74 75"]) == "tiers 16+39"
}

test "of equally wide gaps with strays in them, the lowest divides the tiers" {
  expect shapes(["{"10 ".repeat(8)} 20 50 80 {"90 ".repeat(29)}"]) == "tiers 8+30"
}
