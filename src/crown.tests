import server/scenarios { read_file, run_command, write_file }
import ./command { chart, refusal, with_tool }
import ./helpers { sheet_of, table_of }
import ./scrape { between, findings_in, ruler_labels }

fn auto_for(groups: [Text]) -> Number { Choice.auto.settle(sheet_of(table_of(groups))) }

fn auto_label(values: Str) -> Text { "{Choice.given(auto_for([values]))}" }

expect auto_label("506.5 478.2") == "470"
expect auto_label("-44 -88") == "-90"
expect auto_label("3 100") == "0"

test "with no two different readings, auto is zero" {
  expect auto_label(each("", "n/a", "7", "7 7.0 n/a", "-5 -5")) == "0"
}

test "auto's power of ten may be half the distance, but not a whit more" {
  expect auto_label("475 495") == "470"
  expect auto_label("475 494.{"9".repeat(40)}") == "475"
  expect auto_label("-1e-999999 2") == "-1"
  expect auto_label("-2 -1e-999999") == "-2"
  expect auto_label("-1.95 .05") == "-2"
  expect auto_label("-1.{"9".repeat(40)} 1e-999999") == "-2"
  expect auto_label("-1e-999999 1.{"9".repeat(40)}") == "-0.1"
}

test "auto is refused if its crown has too many digits" {
  zeros = "0".repeat(each(11, 17, 400))
  expect auto_label("1.{zeros}1 1.{zeros}4") fails TooManyDigits {}
}

test "auto is that of a plain count, so all the hair stands" (
  groups: List<List<i32>>,
  exponent: i8,
) {
  values = groups.flat_map(each => each.map(value => Int(value)))
  (lowest, highest) = (values.min() else 0, values.max() else 0)
  var tenths = 1
  while tenths * 10 * 2 <= (highest - lowest) * 10 { tenths *= 10 }
  due = if lowest == highest { 0 } else { (lowest * 10).floor_div(tenths) * tenths }

  crown = auto_for(groups.map(each => each.map(value => "{value}e{exponent}").join(" ")))
  expect crown == Number.of(due, Int(exponent) - 1)
  if lowest < highest { expect not Number.of(lowest, exponent).is_below(crown) }
}

const fills: List<Text> = [
  "A: 499.6 499.9 500 500.2 500.4",
  "B: 493.5 494 494.5 505.5 506 506.5",
  "C: 478.2 499 500.0 500.5 501 501.5",
]

const fills_shapes: List<Text> = [
  "Not a hair out of place, A! All 5 of its readings lie from 499.6 to 500.4.",
  "In two minds, are we, B? 3 of its readings are 494.5 or less, and 3 are 505.5 or more. Not one lies between.",
  "Good heavens, C! One lone reading sinks to 478.2. None of its other 5 is below 499.",
]

test "with the crown at 500, each line of bottles shows its shape" with scenarios {
  with_tool(() => {
    picture = chart("--crown 500", fills)
    expect ruler_labels(picture) == "480 485 490 495 500 505"
      and picture.contains("The crown is 500. ")
    droop = "Oh, what a droop, B! 3 of its 6 readings are below 500. The lowest is 493.5."
    expect findings_in(picture) == [fills_shapes[0], fills_shapes[1], droop, fills_shapes[2]]
    expect between(picture, "href=\"#face-", "\"") == ["smug", "torn", "startled"]
    expect picture.contains(">5 hairs, 2 below 500<") and picture.contains(">6 hairs, 3 below 500<")
    expect picture.contains("<title>line 15: 500.0</title>")
  })
}

test "a crown may be between marks, negative, or have an exponent" with scenarios {
  with_tool(() => {
    expect ruler_labels(chart("--crown 37.2", ["East: 36.1 36.8 37.2", "West: 37.9 39.4"]))
      == "36.5 37.2 37.5 38 38.5 39"

    signal = chart("--crown -40", ["Kitchen: -45 -46 -44", "Shed: -80 -88 -75"])
    expect ruler_labels(signal) == "-80 -70 -60 -50 -40"
      and signal.count(">3 hairs, 3 below -40<") == 2
    expect findings_in(signal)
      .has("Oh, what a droop, Shed! 3 of its 3 readings are below -40. The lowest is -88.")

    clocks = chart("--crown 1e7", ["A: 10000000.00125 10000000.0031", "B: 9999999.9984"])
    expect ruler_labels(clocks)
      == "9,999,999.999 10,000,000 10,000,000.001 10,000,000.002 10,000,000.003"
  })
}

test "auto makes all the bottles' hair stand, and still shows their shapes" with scenarios {
  with_tool(() => {
    picture = chart("--crown auto", fills)
    expect picture == chart("--crown 470", fills) and findings_in(picture) == fills_shapes
  })
}

test "with no two different readings, auto changes nothing" with scenarios {
  with_tool(() => {
    write_file("t.csv", table_of(["A: 7", "B: 7.0 n/a"]))
    made = run_command("t.csv -v v -g g --crown auto")
    expect made == run_command("t.csv -v v -g g") and made.stdout.contains("The crown is zero.")
  })
}

test "if every reading is the same negative number, auto leaves the hair drooping" with scenarios {
  with_tool(() => {
    picture = chart("--crown auto", ["A: -7 -7.0"])
    expect picture == chart("--crown 0", ["A: -7 -7.0"])
    expect findings_in(picture)
      == ["Oh, what a droop, A! 2 of its 2 readings are below zero. The lowest is -7."]
  })
}

test "a crown of zero changes nothing, however it's written" with scenarios {
  with_tool(() => {
    expect run_command("in.csv -v volts -g day --crown {each("0", "-0", "-.0", "0e99", "' 0 '")}")
      == run_command("in.csv -v volts -g day")
  })
}

test "a crown that no cell could write is a wrong option" with scenarios {
  with_tool(() => {
    wrong = each("1,200", "NaN", "''", "5%", "Auto", "1e99999999999999999999")
    made = run_command("in.csv -v volts -g day --crown {wrong}")
    expect made.exit_code == 2 and made.stdout == "" and made.stderr.contains("--crown")
  })
}

test "nothing is written if the ruler would need too many digits" with scenarios {
  with_tool(() => {
    write_file("t.csv", table_of(["A: 10000000.000001", "B: 10000000.000004 n/a"]))
    write_file("old.svg", "kept")
    (crown_option, out) =
      (each("1e7", "1.000000000001", "auto"), each("", "-o old.svg", "-o new.svg"))
    expect run_command("t.csv -v v -g g --crown {crown_option} {out}")
      == refusal(2, "with this crown, the ruler would need more than 12 digits")
    expect read_file("old.svg") == "kept" and read_file("new.svg") is none
  })
}
