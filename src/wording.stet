// The words on the cards. Every number that a card quotes is a count, a cell just as it's written,
// or `crown`, which is the crown as the ruler writes it or the word "zero".
import ./card { Passage }
import ./cast { Child }
import ./findings { Gasp }
import ./ink { label }
import ./shape { Strand, Tiers }
import ./sheet { Columns, Flaw, Sheet }

pub fn opening(columns: Columns) -> List<Passage> {
  [
    :say(:aside, "The Static Picture Company presents"),
    :say(:shout, "The Data Stands on End"),
    :flourish,
    :say(:plain, "Being a true account of"),
    :say(:lead_in, subject(columns)),
  ]
}

pub fn subject(columns: Columns) -> Text { "{label(columns.value)}, by {label(columns.group)}" }

pub fn legend(columns: Columns, crown: Str) -> List<Passage> {
  [
    :say(:lead_in, "Down the slide they go!"),
    :flourish,
    :say(:plain, "One child for each “{label(columns.group)}”, and one hair for each row."),
    :say(:plain, "The height of its tip is its “{label(columns.value)}”. The crown is {crown}."),
    :say(:plain, "Where values crowd, the hair bulges."),
  ]
}

pub fn credits(sheet: Sheet) -> List<Passage> {
  var passages: List<Passage> = [
    :say(:shout, "The End"),
    :flourish,
    :say(:plain, "{sheet.row_count.with_noun("row", "rows")} auditioned."),
    :say(:plain, "Starring {hairs_on_heads(sheet)}."),
  ]
  passages.append(unreadable_rows(sheet))
  if sheet.multiline_rows.first() is some(lines) {
    which = if sheet.multiline_rows.size == 1 { "from" } else { "the first from" }
    passages.push(
      :say(:plain, "{multiline_rows(sheet)}, {which} line {lines.first} to line {lines.last}.")
    )
  }

  passages
}

pub fn hairs_on_heads(sheet: Sheet) -> Text {
  "{sheet.readable_count().with_noun("hair", "hairs")} on {sheet.groups.size.with_noun("head", "heads")}"
}

pub fn multiline_rows(sheet: Sheet) -> Text {
  "{sheet.multiline_rows.size.with_noun("row runs", "rows run")} over several lines"
}

fn unreadable_rows(sheet: Sheet) -> List<Passage> {
  if sheet.unreadable.is_empty() { return [:say(:plain, "No row was unreadable.")] }

  unreadable = sheet.unreadable.size.with_noun("unreadable row", "unreadable rows")
  var passages: List<Passage> = [:say(:plain, "Left on the cutting-room floor, {unreadable}:")]
  for flaw in Flaw.all {
    lines = sheet.unreadable.filter_map(row => if row.flaw == flaw { row.line } else { none })
    if lines.is_empty() { continue }
    passages.push(:say(:aside, "{lines.size.with_commas()} {flaw.credit} ({line_list(lines)})"))
  }

  passages
}

fn line_list(lines: [Int]) -> Text {
  first_few = lines.first_items(3).map(line => "{line}").join(", ")
  "{if lines.size == 1 { "line" } else { "lines" }} {first_few}{if lines.size > 3 { ", …" } else { "" }}"
}

pub fn gasp(children: [Child], chosen: Gasp, crown: Str) -> List<Passage> {
  proved require findings.is_true(children, chosen)

  child = children[chosen.child]
  finding = chosen.finding
  (lead_in, evidence) = match finding {
    :towering => ("And then came", towering(child))
    :record => ("Hats off to", record(child))
    :strand(found) => ("Good heavens,", strand(child, found))
    :tiers(found) => ("In two minds, are we,", tiers(child, found))
    :flat_top => ("Not a hair out of place,", flat_top(child))
    :droop(count) => ("Oh, what a droop,", droop(child, count, crown))
  }

  mark = if finding is :tiers(_) { "?" } else { "!" }
  heading: List<Passage> = [
    :say(:lead_in, lead_in),
    :say(:shout, "{label(child.name)}{mark}"),
    :flourish,
  ]
  heading + evidence.map(sentence => Passage.say(:plain, sentence))
}

fn towering(child: Child) -> List<Text> {
  bar = findings.low_median(child).number.written
  if child.readings.size == 1 {
    return ["Its only reading is {bar}.", "No other group has most of its readings that high."]
  }

  ["Most of its {size(child)} readings are {bar} or more.", "No other group can say the same."]
}

fn record(child: Child) -> List<Text> {
  ["Its highest reading is {child.highest().number.written}.", "No other group gets that high."]
}

fn strand(child: Child, found: Strand) -> List<Text> {
  (verb, side) = if found.lone > found.nearest { ("soars", "above") } else { ("sinks", "below") }
  others = (child.readings.size - 1).with_commas()
  [
    "One lone reading {verb} to {written(child, found.lone)}.",
    "None of its other {others} is {side} {written(child, found.nearest)}.",
  ]
}

fn tiers(child: Child, found: Tiers) -> List<Text> {
  strays = child.readings.size - found.lower - found.upper
  lower_edge = written(child, found.lower - 1)
  upper_edge = written(child, child.readings.size - found.upper)
  [
    "{found.lower.with_commas()} of its readings are {lower_edge} or less, and {found.upper.with_commas()} are {upper_edge} or more.",
    match strays {
      0 => "Not one lies between."
      1 => "Only 1 lies between."
      else => "Only {strays.with_commas()} lie between."
    },
  ]
}

fn flat_top(child: Child) -> List<Text> {
  (low, high) = (child.lowest().number, child.highest().number)
  if not low.is_below(high) {
    return ["All {size(child)} of its readings are exactly {low.written}."]
  }

  ["All {size(child)} of its readings lie from {low.written} to {high.written}."]
}

fn droop(child: Child, count: Size, crown: Str) -> List<Text> {
  lowest = child.lowest().number.written
  if child.readings.size == 1 { return ["Its only reading is below {crown}, at {lowest}."] }
  verb = if count == 1 { "is" } else { "are" }
  [
    "{count.with_commas()} of its {size(child)} readings {verb} below {crown}.",
    "The lowest is {lowest}.",
  ]
}

fn size(child: Child) -> Text { child.readings.size.with_commas() }

fn written(child: Child, at: Size) -> Str { child.readings[at].number.written }
