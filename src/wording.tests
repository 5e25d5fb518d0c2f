import ./card
import ./helpers { cast_of, sheet_of }
import ./scene { Stage }

fn cards(groups: [Text], decimals: Decimals? = none, crown_option: Str = "0") -> List<Text> {
  cast = cast_of(groups, crown_option)
  stage = Stage.of(cast)
  found = findings.gasps(cast.children, stage.scale.span)
  found.map(each => card.transcript(gasp(cast.children, each, stage.ruler, decimals)))
}

expect cards(["1 2 3", "7 8.0 9 10"])
  == ["And then came b! Most of its 4 readings are 8.0 or more. No other group can say the same."]

expect cards(["-1", "2"]) == [
  "And then came b! Its only reading is 2. No other group has most of its readings that high.",
  "Oh, what a droop, a! Its only reading is below zero, at -1.",
]

expect cards(["1 5 9", "1 5 8"])
  == ["Hats off to a! Its highest reading is 9. No other group gets that high."]

expect cards(["1 2 3 4 1e2"])
  == ["Good heavens, a! One lone reading soars to 1e2. None of its other 4 is above 4."]

expect cards(["1 92 93 94 95"])
  == ["Good heavens, a! One lone reading sinks to 1. None of its other 4 is below 92."]

expect cards(["1 2 3 50 51 52 53"]) == [
  "In two minds, are we, a? 3 of its readings are 3 or less, and 4 are 50 or more. Not one lies between.",
]

test "the tiers card owns up to its strays" {
  (strays, sentence) = each(("50", "Only 1 lies between."), ("40 60", "Only 2 lie between."))
  expect cards(["{"10 ".repeat(20)} {strays} {"90 ".repeat(20)}"]) == [
    "In two minds, are we, a? 20 of its readings are 10 or less, and 20 are 90 or more. {sentence}",
  ]
}

expect cards(["5 5 5.0 5 5"])
  == ["Not a hair out of place, a! All 5 of its readings are exactly 5."]

expect cards(["-1 -2 3 4"])
  == ["Oh, what a droop, a! 2 of its 4 readings are below zero. The lowest is -2."]

fn droop_cards(groups: [Text]) -> List<Text> {
  cards(groups).filter(said => said.starts_with("Oh, what a droop"))
}

test "the droop card goes to the deepest droop, and not to the most negative readings" {
  expect droop_cards(["-45 -46 -44", "-80 -85 -75"])
    == ["Oh, what a droop, b! 3 of its 3 readings are below zero. The lowest is -85."]
  expect droop_cards(["-1 -1 -1 2 3 4 5 6 7 8 9 10", "-20 -25"])
    == ["Oh, what a droop, b! 2 of its 2 readings are below zero. The lowest is -25."]
}

test "one low reading doesn't make a deep droop" {
  expect droop_cards(["-50 -1 -1 -1 -1", "-10 -9 5 6 7 8 9 10"])
    == ["Oh, what a droop, b! 2 of its 8 readings are below zero. The lowest is -10."]
}

test "equal droops go by their share of negative readings, and then to the earlier child" {
  expect droop_cards(["-4 1 2 3", "-4.0 -3 -2 -1", "-4 -3 -2 -1"])
    == ["Oh, what a droop, b! 4 of its 4 readings are below zero. The lowest is -4.0."]
  expect droop_cards(["-4 -4 -4 1 2 3 4 5", "-4 1"])
    == ["Oh, what a droop, b! 1 of its 2 readings is below zero. The lowest is -4."]
}

test "depths that round to one level are still told apart" {
  expect droop_cards(["-45 -46", "-80 1", "1e40"])
    == ["Oh, what a droop, b! 1 of its 2 readings is below zero. The lowest is -80."]
}

// These would all be one float.
expect cards(["9007199254740993 {"9007199254740992 ".repeat(4)}"]) == [
  "Not a hair out of place, a! All 5 of its readings lie from 9007199254740992 to 9007199254740993.",
]

test "a rounded lead isn't a bar, which the winner might miss or a rival might reach" {
  beats = "That reading beats every other group’s median."
  expect cards(["7.1 7.2 7.2", "7.4 7.4 7.4"], 0)
    == ["And then came b! Of its 3 readings, the middle one is about 7. {beats}"]
  expect cards(["1", "7.6 7.7 7.8 7.9"], 0)
    == ["And then came b! Of its 4 readings, the lower of the middle two is about 8. {beats}"]
  expect cards(["7.2", "7.4"], 0) == ["And then came b! Its only reading is about 7. {beats}"]
  expect cards(["1 5 9.4", "1 5 9.2"], 0) == [
    "Hats off to a! Its highest reading is about 9. That reading beats every other group’s highest.",
  ]
}

test "an outlier's neighbor is a bound only if it's quoted exactly" {
  expect cards(["1 2 3 4.0 99.5"], 0)
    == ["Good heavens, a! One lone reading soars to about 100. None of its other 4 is above 4."]
  expect cards(["1 2 3 4.4 99"], 0)
    == ["Good heavens, a! One lone reading soars to 99. The highest of its other 4 is about 4."]
  expect cards(["1 91.6 93 94 95"], 0)
    == ["Good heavens, a! One lone reading sinks to 1. The lowest of its other 4 is about 92."]
}

test "strays are counted between the tiers, and not between their rounded edges" {
  expect cards(["{"0.6 ".repeat(20)} 0.9 {"9 ".repeat(20)} 5"], 0) == [
    "In two minds, are we, a? Its lowest 20 readings end at about 1, and its highest 20 begin at 9. Only 2 lie between the two tiers.",
  ]
}

test "a flat top says exactly only if it's so" {
  expect cards(["5.500 ".repeat(5)], 1)
    == ["Not a hair out of place, a! All 5 of its readings are exactly 5.5."]
  expect cards(["5.54 ".repeat(5)], 1)
    == ["Not a hair out of place, a! All 5 of its readings are equal, at about 5.5."]
}

test "a card owns up when two readings round alike, or out of order" {
  (readings, ending) = each(
    (".1 .1 .1 .1 .4", "soars to about 0. The highest of its other 4 is about 0."),
    (".6 1 1 1 1", "sinks to about 1. None of its other 4 is below 1."),
    ("11 11 11 11 1.4e1", "soars to about 1e1. None of its other 4 is above 11."),
    (".1 .1 .1 .4 .4 .4", "begin at about 0. Not one lies between the two tiers."),
    ("9.1 9.1 9.2 9.2 9.3", "readings is about 9, and the highest is about 9."),
  )
  expect cards([readings], 0) is [said]
    and said.ends_with("{ending} Rounding hides the difference.")
}

test "a droop's lowest reading is never rounded onto the crown, or over it" {
  expect cards(["-0.006"], 2)
    == ["Oh, what a droop, a! Its only reading is below zero, at about -0.01."]
  expect cards(["-0.004"], 2)
    == ["Oh, what a droop, a! Its only reading is below zero, but above -0.01."]
  expect cards(["499.6 501"], 0, "499.7")
    == ["Oh, what a droop, a! 1 of its 2 readings is below 499.7. The lowest is above 499."]
}

test "the opening cards say which column is which, and how to read a hair" {
  columns = Columns { value: "volts", group: "day" }
  expect card.transcript(opening(columns)).ends_with("Being a true account of volts, by day")
  expect card.transcript(legend(columns, Stage.of(cast_of([])).ruler))
    == [
      "Down the slide they go! One child for each “day”, and one hair for each row.",
      "The height of its tip is its “volts”. The crown is zero.",
      "Where values crowd, the hair bulges.",
    ].join(" ")
}

fn credits_for(rows: Str) -> Text { card.transcript(credits(sheet_of("g,v\n{rows}"))) }

expect credits_for("a,1")
  == "The End 1 row auditioned. Starring 1 hair on 1 head. No row was unreadable."

expect credits_for("")
  == "The End 0 rows auditioned. Starring 0 hairs on 0 heads. No row was unreadable."

test "the credits count the unreadable rows, and say where they are" {
  expect credits_for("a,1\nb,2\nc,\n{"a,x\n".repeat(1200)}")
    == [
      "The End 1,203 rows auditioned. Starring 2 hairs on 2 heads.",
      "Left on the cutting-room floor, 1,201 unreadable rows:",
      "1 with no value (line 4)",
      "1,200 with no number to be read (lines 5, 6, 7, …)",
    ].join(" ")
}

table Line     | text: Str {
  empty        | ""
  plain        | "a,1,dry"
  no_number    | "a,x,dry"
  ditto        | "a,1,\""
  opens_name   | "\"a,1,dry"
  closes_name  | "b\",2,wet"
  closes_short | "b\""
  closes_badly | "b\"x,2,wet"
  reopens      | "b\",2,\""
  lone_cr      | "a\r,1,\""
  not_utf8     | "?,1,\""
}

// Where each row starts is known from its hair or its flaw. Any other line that isn't empty has
// vanished into the row before it.
test "the credits own up to every line that vanishes into a row" (
  has_long_header: Bool,
  body: List<(Line, Bool)>,
) {
  var text = "g,v,{if has_long_header { "\"my\nnote\"" } else { "note" }}"
  for (line, is_crlf) in body { text.add("{if is_crlf { "\r\n" } else { "\n" }}{line.text}") }
  sheet = sheet_of(text.bytes.replace("?", [0xff]))
  hairs = sheet.groups.values().flat_map(rows => rows.map(row => row.line))
  starts = Set.of(hairs + sheet.unreadable.map(row => row.line) + [1])

  var last_lines = Map<Int, Int>(), start = 1
  for at, line in text.lines() {
    if starts.has(at + 1) {
      start = at + 1
    } else if not line.is_empty() {
      last_lines[start] = at + 1
    }
  }

  said = card.transcript(credits(sheet))
  match last_lines.entry_list() {
    [] => expect not said.contains("several")
    [only] => expect said.ends_with(
      " 1 row runs over several lines, from line {only.key} to line {only.value}."
    )
    [first, ..] => expect said.ends_with(
      " {last_lines.size} rows run over several lines, the first from line {first.key} to line {first.value}."
    )
  }
}
