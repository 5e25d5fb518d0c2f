import unicode
import ./helpers { film_of, table_of }
import ./scrape { between, first_tooltip, lettering, ruler_labels }

data Placard { tooltip: Text, name: Text, count: Text }

// Reads the placards off the film of a table that has those rows.
fn placards(rows: Str, crown_option: Str = "0") -> List<Placard> {
  between(film_of("g,v\n{rows}", crown_option), "class=\"placard\"", "</g>").map(drawn => {
    [name, count] = lettering(drawn) else panic("a placard has two lines")
    Placard { tooltip: first_tooltip(drawn), name, count }
  })
}

test "long names that differ at the end are told apart, and their tooltips are whole" {
  question = "How satisfied were you with each part of your stay with us?"
  expect placards("{question} Room,4\n{question} Breakfast,2\n") == [
    Placard {
      tooltip: "{question} Room",
      name: "How satisfied were you w…your stay with us? Room",
      count: "1 hair",
    },
    Placard {
      tooltip: "{question} Breakfast",
      name: "How satisfied were you w…stay with us? Breakfast",
      count: "1 hair",
    },
  ]
}

test "children who show the same name say where their first hairs came from" {
  expect placards("New York,5\nNew  York,7\nNew York,6\n,3\n(unnamed),4\nBoston,2\n") == [
    Placard { tooltip: "New York", name: "New York", count: "2 hairs, from line 2" },
    Placard { tooltip: "New  York", name: "New York", count: "1 hair, from line 3" },
    Placard { tooltip: "", name: "(unnamed)", count: "1 hair, from line 5" },
    Placard { tooltip: "(unnamed)", name: "(unnamed)", count: "1 hair, from line 6" },
    Placard { tooltip: "Boston", name: "Boston", count: "1 hair" },
  ]
}

test "so do those whose names differ only by a kind of hyphen, a symbol or a ligature" {
  names = ["A-1", "A\u{2011}1", "10 \u{b5}g", "10 \u{3bc}g", "office", "o\u{fb03}ce", "A-2"]
  expect placards(names.map(name => "{name},1\n").join("")) == List.filled_by(7, at => {
    count = if at < 6 { "1 hair, from line {at + 2}" } else { "1 hair" }
    Placard { tooltip: names[at], name: names[at], count }
  })
}

test "the first hair is the first readable row, whatever its value" {
  ends = "x".repeat(24)
  found = placards("{ends}a{ends},none\n{ends}b{ends},1\n{ends}a{ends},9\n{ends}a{ends},1\n")
  expect found.map(each => each.count) == ["1 hair, from line 3", "2 hairs, from line 4"]
}

test "with a crown other than zero, a placard counts its drooping hairs before its line" {
  input = "a b,1199.{"9".repeat(40)}\na b,1200\na  b,1300\n{"c,-1\n".repeat(1000)}"
  expect placards(input, "12e2").map(each => each.count) == [
    "2 hairs, 1 below 1,200, from line 2",
    "1 hair, from line 4",
    "1,000 hairs, 1,000 below 1,200",
  ]
  expect placards(input)[2].count == "1,000 hairs"
}

test "the legend and the droop card write the crown as the ruler does" {
  (reading, label) = each(("400", "500"), ("-1e15", "5e2"))
  picture = film_of(table_of([reading]), "+500.0")
  expect picture.contains(">{label}</text>") and picture.contains("The crown is {label}. ")
  expect picture.contains("Its only reading is below {label}, at {reading}.")
}

// Pieces of names. `looks` is what a viewer makes of the piece.
table Piece   | text: Str                    | looks: Str {
  accented    | "\u{e9}"                     | "\u{e9}"
  combining   | "e\u{301}"                   | "\u{e9}"
  space       | " "                          | " "
  line_break  | "\n"                         | " "
  zero_width  | "\u{200b}"                   | ""
  delete      | "\u{7f}"                     | ""
  bell        | "\u{7}"                      | "\u{fffd}"
  replacement | "\u{fffd}"                   | "\u{fffd}"
  hyphen      | "-"                          | "-"
  true_hyphen | "\u{2010}"                   | "-"
  no_break    | "\u{2011}"                   | "-"
  letters     | "ffi"                        | "ffi"
  ligature    | "\u{fb03}"                   | "ffi"
  unnamed     | "(unnamed)"                  | "(unnamed)"
  long        | "abcdefghijklmnopqrstuvwxyz" | "abcdefghijklmnopqrstuvwxyz"
}

fn looks(lettered: Str) -> Text {
  var seen = Text(lettered)
  for piece in Piece.all { seen = seen.replace(piece.text, piece.looks) }
  seen.words().list().join(" ")
}

fn Placard.whole(self) -> Text {
  if @tooltip.is_empty() { "(unnamed)" } else { @tooltip }
}

// One of these placards says "(unnamed)", and the other looks blank.
expect placards(",1\n\u{7f},2\n").map(each => each.count) == ["1 hair", "1 hair"]

test "no two placards read the same, and only namesakes give a line" (
  around: Piece,
  rows: List<(Piece?, Piece?, i8)>,
) {
  var input = "", lines = Map<Text, List<Int>>()
  for (first, second, value) in rows {
    name = [around, first, second, around].map(piece => piece?.text else "").join("")
    lines.get_or_insert(name.trim(), []).push(input.count("\n") + 2)
    input.add("\"{name}\",{value}\n")
  }

  found = placards(input)
  expect Set.of(found.map(each => looks("{each.name} {each.count}"))).size == lines.size
  for at, own in lines.values() {
    namesakes = found.count(other => {
      looks(other.name) == looks(found[at].name) or looks(other.whole()) == looks(found[at].whole())
    })

    from_line = if namesakes > 1 { ", from line {own[0]}" } else { "" }
    expect found[at].count == "{own.size.with_noun("hair", "hairs")}{from_line}"
  }
}

// A long name is cut by its width, so two that match may be cut in different places.
test "every character is a namesake of its compatibility form, in a short name or a long one" {
  ending = each("", "abcdefghijklmnopqrstuvwxyz".repeat(2))
  var names = List<Text>()
  for code in 0xa0..0x30000 {
    c = Char.of(u32(code)) else continue
    plain = unicode.nfkd("{c}")
    if plain != unicode.nfd("{c}") {
      names.append(["{code}:{c}{ending}.", "{code}:{plain}{ending}."])
    }
  }

  found = placards(names.map(name => "\"{name.replace("\"", "\"\"")}\",1\n").join(""))
  expect found.size == names.size and names.size > 7000
  for at, placard in found { expect placard.count == "1 hair, from line {at + 2}" }
}

table Glyph | text: Str                    | columns: Int {
  letter    | "a"                          | 1
  combining | "e\u{301}"                   | 1
  wide      | "長"                         | 2
  flag      | "\u{1f1eb}\u{1f1f7}"         | 2
  joined    | "\u{1f469}\u{200d}\u{1f52c}" | 2
}

type GlyphCount = Int where 20 <= it <= 60

test "a name is whole, or keeps as many whole characters as fit at each end" (
  pattern: [Glyph; 7],
  size: GlyphCount,
) {
  glyphs = List.filled_by(size, at => pattern[at % 7])
  var start = "", end = ""
  for at, glyph in glyphs {
    if glyphs[..at + 1].sum(each => each.columns) <= 24 { start.add(glyph.text) }
    if glyphs[at..].sum(each => each.columns) <= 23 { end.add(glyph.text) }
  }

  name = glyphs.map(glyph => glyph.text).join("")
  shown = if glyphs.sum(each => each.columns) <= 48 { name } else { "{start}…{end}" }
  expect placards("{name},1") == [Placard { tooltip: name, name: shown, count: "1 hair" }]
}

test "a ruler's labels are all written in one style" {
  expect ruler_labels(film_of(table_of(["North: 24000000", "South: 3000000"])))
    == "0 5,000,000 10,000,000 15,000,000 20,000,000"
  expect ruler_labels(film_of(table_of(["A: 0.0000024", "B: 0.0000003"])))
    == "0 0.0000005 0.000001 0.0000015 0.000002"
}
