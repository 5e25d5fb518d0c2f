import server/scenarios { run_command }
import ./command { chart, with_tool }
import ./scrape { findings_in }

test "computed lap times are quoted to two decimals" with scenarios {
  with_tool(() => {
    laps: List<Text> = [
      "Mon: 10.104166666666666 10.4 10.7 11.2 11.497916666666667 16.333333333333332",
      "Tue: 12.9 13.2 13.541666666666666 13.8 14.1",
    ]
    expect findings_in(chart("--decimals 2", laps)) == [
      "Good heavens, Mon! One lone reading soars to about 16.33. The highest of its other 5 is about 11.50.",
      "And then came Tue! Of its 5 readings, the middle one is about 13.54. That reading beats every other group’s median.",
      "Not a hair out of place, Tue! All 5 of its readings lie from 12.9 to 14.1.",
    ]
  })
}

test "rounding may drop the point, meet a half or carry" with scenarios {
  with_tool(() => {
    divided = "A: 20.2 20.4 20.666666666666668 40.333333333333336 40.6 40.9"
    expect findings_in(chart("--decimals 0", [divided])) == [
      "In two minds, are we, A? Its lowest 3 readings end at about 21, and its highest 3 begin at about 40. Not one lies between the two tiers.",
    ]
    expect findings_in(chart("--decimals 2", ["A: 7.5 7.51 7.52 7.53 7.545"])) == [
      "Not a hair out of place, A! The lowest of its 5 readings is 7.5, and the highest is about 7.55.",
    ]
    expect findings_in(chart("--decimals 2", ["A: 9.9500 9.96 9.97 9.98 9.996"])) == [
      "Not a hair out of place, A! The lowest of its 5 readings is 9.95, and the highest is about 10.00.",
    ]
  })
}

test "neither the crown nor an exponent is rounded" with scenarios {
  with_tool(() => {
    expect findings_in(chart("--decimals 1 --crown 0.25", ["Field: -3.25 -2.5 -1 1.5"]))
      == ["Oh, what a droop, Field! 3 of its 4 readings are below 0.25. The lowest is about -3.3."]
    expect findings_in(chart("--decimals 2", ["A: 1.23456e-7", "B: 1.1e-7"])) == [
      "And then came A! Its only reading is about 1.23e-7. That reading beats every other group’s median.",
    ]
  })
}

test "a large number isn't rounded away because its digits come after the point" with scenarios {
  with_tool(() => {
    for (cell, quote) in [("0.4321E+03", "0.4E+03"), ("0.9600E+03", "1.0E+03")] {
      expect findings_in(chart("--decimals 0", ["A: {cell}", "B: 0.1250E+03"])) == [
        "And then came A! Its only reading is about {quote}. That reading beats every other group’s median.",
      ]
    }

    expect findings_in(chart("--decimals 2", ["A: 0.004321e5", "B: -0.0125e4"])) == [
      "And then came A! Its only reading is about 0.00432e5. That reading beats every other group’s median.",
      "Oh, what a droop, B! Its only reading is below zero, at -0.0125e4.",
    ]
  })
}

test "--decimals takes just a whole number from 0 to 9" with scenarios {
  with_tool(() => {
    plain = run_command("in.csv -v volts -g day")
    for decimals in 0..=9 {
      expect run_command("in.csv -v volts -g day --decimals {decimals}") == plain
    }

    for wrong in ["10", "1.5", "-1", "two", "1e0", "0x2", "''", ""] {
      made = run_command("in.csv -v volts -g day --decimals {wrong}")
      expect made.exit_code == 2 and made.stdout == "" and made.stderr.contains("--decimals")
    }
  })
}
