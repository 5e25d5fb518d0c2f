// The words on the cards. Every number on a card is a count, a reading, or the crown's name, which
// is the crown as the ruler writes it or the word "zero".
//
// What's true of a reading needn't be true of its rounded number: none of 1.1 and 1.4 is above 1.4,
// but both are above 1. So where a quote isn't exact, the sentence says which reading it means.
import ./card { Passage }
import ./cast { Child }
import ./cell { Decimals }
import ./findings { Gasp }
import ./ink { label }
import ./quote { Quote }
import ./ruler { Ruler }
import ./shape { Outlier, Tiers }
import ./sheet { Columns, Flaw, Sheet }

pub fn opening(columns: Columns) -> List<Passage> {
  [
    :say(:aside, "The Static Picture Company presents"),
    :say(:shout, "The Data Stands on End"),
    :flourish,
    :say(:plain, "Being a true account of"),
    :say(:lead_in, subject(columns)),
  ]
}

pub fn subject(columns: Columns) -> Text { "{label(columns.value)}, by {label(columns.group)}" }

pub fn legend(columns: Columns, ruler: Ruler) -> List<Passage> {
  [
    :say(:lead_in, "Down the slide they go!"),
    :flourish,
    :say(:plain, "One child for each “{label(columns.group)}”, and one hair for each row."),
    :say(
      :plain,
      "The height of its tip is its “{label(columns.value)}”. The crown is {crown_name(ruler)}.",
    ),
    :say(:plain, "Where values crowd, the hair bulges."),
  ]
}

pub fn credits(sheet: Sheet) -> List<Passage> {
  var passages: List<Passage> = [
    :say(:shout, "The End"),
    :flourish,
    :say(:plain, "{sheet.row_count.with_noun("row", "rows")} auditioned."),
    :say(:plain, "Starring {hairs_on_heads(sheet)}."),
  ]
  passages.append(unreadable_rows(sheet))
  if sheet.multiline_rows.first() is some(lines) {
    which = if sheet.multiline_rows.size == 1 { "from" } else { "the first from" }
    passages.push(
      :say(:plain, "{multiline_rows(sheet)}, {which} line {lines.first} to line {lines.last}.")
    )
  }

  passages
}

pub fn hairs_on_heads(sheet: Sheet) -> Text {
  "{sheet.readable_count().with_noun("hair", "hairs")} on {sheet.groups.size.with_noun("head", "heads")}"
}

pub fn multiline_rows(sheet: Sheet) -> Text {
  "{sheet.multiline_rows.size.with_noun("row runs", "rows run")} over several lines"
}

fn unreadable_rows(sheet: Sheet) -> List<Passage> {
  if sheet.unreadable.is_empty() { return [:say(:plain, "No row was unreadable.")] }

  unreadable = sheet.unreadable.size.with_noun("unreadable row", "unreadable rows")
  var passages: List<Passage> = [:say(:plain, "Left on the cutting-room floor, {unreadable}:")]
  for flaw in Flaw.all {
    lines = sheet.unreadable.filter_map(row => if row.flaw == flaw { row.line } else { none })
    if lines.is_empty() { continue }
    passages.push(:say(:aside, "{lines.size.with_commas()} {flaw.credit} ({line_list(lines)})"))
  }

  passages
}

fn line_list(lines: [Int]) -> Text {
  first_few = lines.first_items(3).map(line => "{line}").join(", ")
  "{if lines.size == 1 { "line" } else { "lines" }} {first_few}{if lines.size > 3 { ", …" } else { "" }}"
}

pub fn gasp(children: [Child], chosen: Gasp, ruler: Ruler, decimals: Decimals?) -> List<Passage> {
  proved require findings.is_true(children, chosen)

  child = children[chosen.child]
  finding = chosen.finding
  (lead_in, evidence) = match finding {
    :towering => ("And then came", towering(child, decimals))
    :record => ("Hats off to", record(child, decimals))
    :outlier(found) => ("Good heavens,", outlier(child, found, decimals))
    :tiers(found) => ("In two minds, are we,", tiers(child, found, decimals))
    :flat_top => ("Not a hair out of place,", flat_top(child, decimals))
    :droop(count) => ("Oh, what a droop,", droop(child, count, ruler, decimals))
  }

  mark = if finding is :tiers(_) { "?" } else { "!" }
  heading: List<Passage> = [
    :say(:lead_in, lead_in),
    :say(:shout, "{label(child.name)}{mark}"),
    :flourish,
  ]
  heading + evidence.map(sentence => Passage.say(:plain, sentence))
}

fn towering(child: Child, decimals: Decimals?) -> List<Text> {
  bar = Quote.of(findings.low_median(child).cell, decimals)
  if not bar.is_exact {
    return ["{low_median_name(child)} is {bar}.", "That reading beats every other group’s median."]
  }

  if child.readings.size == 1 {
    return ["Its only reading is {bar}.", "No other group has most of its readings that high."]
  }

  ["Most of its {size(child)} readings are {bar} or more.", "No other group can say the same."]
}

fn low_median_name(child: Child) -> Text {
  if child.readings.size == 1 { return "Its only reading" }
  which = if child.readings.size % 2 == 1 { "middle one" } else { "lower of the middle two" }
  "Of its {size(child)} readings, the {which}"
}

fn record(child: Child, decimals: Decimals?) -> List<Text> {
  highest = Quote.of(child.highest().cell, decimals)
  boast = if highest.is_exact {
    "No other group gets that high."
  } else {
    "That reading beats every other group’s highest."
  }

  ["Its highest reading is {highest}.", boast]
}

fn outlier(child: Child, found: Outlier, decimals: Decimals?) -> List<Text> {
  lone = quote_at(child, found.lone, decimals)
  nearest = quote_at(child, found.nearest, decimals)
  (verb, side, extreme, note) = match found.end {
    :high => ("soars", "above", "highest", note_if_blurred(nearest, lone))
    :low => ("sinks", "below", "lowest", note_if_blurred(lone, nearest))
  }

  others = (child.readings.size - 1).with_commas()
  rest = if nearest.is_exact {
    "None of its other {others} is {side} {nearest}."
  } else {
    "The {extreme} of its other {others} is {nearest}."
  }

  ["One lone reading {verb} to {lone}.", rest] + note
}

fn tiers(child: Child, found: Tiers, decimals: Decimals?) -> List<Text> {
  strays = child.readings.size - found.lower - found.upper
  between = match strays {
    0 => "Not one lies between"
    1 => "Only 1 lies between"
    else => "Only {strays.with_commas()} lie between"
  }

  (lower, upper) = (found.lower.with_commas(), found.upper.with_commas())
  lower_edge = quote_at(child, found.lower - 1, decimals)
  upper_edge = quote_at(child, child.readings.size - found.upper, decimals)
  if lower_edge.is_exact and upper_edge.is_exact {
    return [
      "{lower} of its readings are {lower_edge} or less, and {upper} are {upper_edge} or more.",
      "{between}.",
    ]
  }

  [
    "Its lowest {lower} readings end at {lower_edge}, and its highest {upper} begin at {upper_edge}.",
    "{between} the two tiers.",
  ] + note_if_blurred(lower_edge, upper_edge)
}

fn flat_top(child: Child, decimals: Decimals?) -> List<Text> {
  (lowest, highest) = (child.lowest().cell, child.highest().cell)
  (low, high) = (Quote.of(lowest, decimals), Quote.of(highest, decimals))
  if not lowest.number.is_below(highest.number) {
    how = if low.is_exact { "exactly" } else { "equal, at" }
    return ["All {size(child)} of its readings are {how} {low}."]
  }

  if low.is_exact and high.is_exact {
    return ["All {size(child)} of its readings lie from {low} to {high}."]
  }

  ["The lowest of its {size(child)} readings is {low}, and the highest is {high}."]
    + note_if_blurred(low, high)
}

fn droop(child: Child, count: Size, ruler: Ruler, decimals: Decimals?) -> List<Text> {
  lowest = Quote.of(child.lowest().cell, decimals)

  // "Below zero, at about 0.00" would contradict itself, so that reading is rounded down instead.
  (link, place) = if decimals is some(most) and not lowest.shown.number.is_below(ruler.crown) {
    ("but", "above {child.lowest().cell.rounded(most, :floor).written}")
  } else {
    ("at", "{lowest}")
  }

  if child.readings.size == 1 {
    return ["Its only reading is below {crown_name(ruler)}, {link} {place}."]
  }

  verb = if count == 1 { "is" } else { "are" }
  [
    "{count.with_commas()} of its {size(child)} readings {verb} below {crown_name(ruler)}.",
    "The lowest is {place}.",
  ]
}

// The reading behind `low` is below the one behind `high`, but their quotes may not show it.
fn note_if_blurred(low: Quote, high: Quote) -> List<Text> {
  if low.shown.number.is_below(high.shown.number) { [] } else { ["Rounding hides the difference."] }
}

fn crown_name(ruler: Ruler) -> Text { ruler.crown_label else "zero" }

fn size(child: Child) -> Text { child.readings.size.with_commas() }

fn quote_at(child: Child, at: Size, decimals: Decimals?) -> Quote {
  Quote.of(child.readings[at].cell, decimals)
}
